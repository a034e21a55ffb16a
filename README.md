# The Street Comes Back

A woman and her husband take the same walk to the bakery for seven weeks, while her new hearing aid is tuned. Sound spreads through the street cell by cell, and whatever she hears blooms at its source as flat, bright shapes. Four bars in the margin show how the aid is set, from low to highest pitch. This is the usual fitting's story:

| Week | Frames | What happens |
|-|-|-|
| 1 | 0–239 | Only the big slow discs of the buses |
| 2 | 240–479 | Rings from a handbell, waves from a cello, half moons from a dog |
| 3 | 480–719 | Triangles of sparrows, a zigzag bicycle chain, a cobbler's squares |
| 4 | 720–959 | Cups, scissors, a watering can, confetti from a paper bag. It's far too much |
| 5, 6 | 960–1439 | She learns the sounds one at a time, and each settles on its own doorway |
| 7 | 1440–1679 | A thread of tiny yellow dots |

## Running it
`stet build` writes the program to tmp/main.

    tmp/main sheet -o story.ppm                # the whole story in eight pictures: start here
    tmp/main sheet --at 200 -o same.ppm        # the same moment of every walk, side by side
    tmp/main frame 870 --width 1920 -o a.ppm   # one frame
    tmp/main film week4 --week 4 --every 12    # a frame for each second of one walk
    tmp/main film frames                       # all 1,680 frames, which take 2.6 GB
    tmp/main sound -o walk.wav                 # what she hears, in time with the frames
    tmp/main diary                             # what she hears and learns in each week
    tmp/main aid                               # how the aid is set in each week
    tmp/main chart                             # each sound's level, and how much of it she hears

The frames are meant to be shown at 12 a second, and last 140 seconds. They're 960 by 540 unless you give `--width`, and take some seconds to paint. `film -` prints them one after another, for a video encoder to read. `film` refuses a folder that holds a frame past this film's last, since that would play after the ending.

`sheet` takes a telling moment from each walk, no sooner than its line is true, and prints the line in full ink. The last walk has two pictures, and only the second has its line.

`sheet --at N` takes frame N of each walk, from 0 to 239, and then the film's last frame. Each picture is as the film has it, except that its line is in full ink. A line that isn't true yet at that moment is left out, so in the usual fitting they're all there from `--at 120` on.

## Fitting the aid yourself
Every command takes `--aid FILE`, and the story follows it. No command saves over that file, by any name.

    tmp/main aid > mine.txt                    # edit this, with chart's levels beside you
    tmp/main sheet --aid mine.txt -o mine.ppm

Each line has five whole numbers, separated by spaces or tabs: a week, and the quietest level that she then hears at low, middle, high and highest pitch. Blank lines are ignored, and so is anything from `#` on. Weeks start at 1, rise, and stop at 10 or sooner. Levels are from 10 to 120 dB, and none is higher than on the line before. An unlisted week keeps the setting before it, and the last line is the last walk.

A line of `chart` has a sound's pitch, the level of its loudest note at her ear, how many of its notes she hears in each week, and how many come her way. She hears a note if its level is at least the aid's at that pitch.

A fitting is refused at its first bad line. After that these are checked in order, and the first sound at fault is named:
1. In week 1 she hears the buses, and nothing else.
2. She first hears the whistle in the last walk.
3. She hears every other sound before the last walk.
4. Those have all settled before the last walk begins. She starts learning in the walk after the first that ends with her strain full, and it takes her two walks or more.

## What's proved
The proofs are about what she hears and learns, and when. Three things that they build on are only tested: making the notes, finding each note's path to her, and the exact level at which a note becomes loud enough. So is turning their answers into pictures, sound and text.

With any fitting:
- Its weeks start at 1 and rise, and no level ever rises. Each setting holds until the next. That its numbers are those in the file is only tested.
- No adjustment takes a sound away.
- She never hears a high sound through three cells of houses, or one that has to go two cells out of its way.

With the usual fitting:
- In the first week she can hear nothing but buses.
- She can't hear the whistle before the seventh week. Then she does, if it comes straight to her from within five cells.
- From the fourth week she hears any other sound that comes straight to her from within 60 cells. Which sounds the second and third weeks let in is only tested.
- She always hears a bus that goes up to 20 cells out of its way, on a path of up to 80.

Which fittings are accepted:
- A fitting is accepted only if it passes the four checks above. So she hears only the buses in the first week, and the whistle only in the last, and by then every other sound has settled.
- The first three checks refuse no fitting that meets them. That the fourth lets any fitting through, even the usual one, is only tested. So is which sound a refusal names.

With any fitting that's accepted:
- The same notes reach her on every walk, and none before it's made. She hears just those that are loud enough for that week's setting.
- Only a note that she has heard is chosen to bloom. That each one does bloom is only tested.
- She learns a sound only from a note that she has heard, and only after the walk that was too much. Finding that walk is only tested. She learns no sound twice, and never the whistle.
- In the walks after that one, she starts learning each sound at the first note of it that she hears during a walk while she isn't busy with another. Her lessons begin at least two and a half seconds apart.
- A sound doesn't begin to settle before she has heard it. It has settled two and a half seconds after its lesson begins, and stays settled.

In the film and on the sheet:
- Every sound's rhythm has a note on the first frame.
- The frames are numbered through each walk in turn, 240 to a walk. Which of them `film` saves is only tested.
- `sheet --at N` chooses frame N of each walk in turn, and then the last frame.
- On that sheet a line is in full ink or left out. A line about the buses, the cello or the sparrows is inked just when she has heard that sound by then, and the last walk's line always is. Which line a walk gets, and when the other lines are inked, is only tested.
- The whistle's color is a yellow, and no other sound's is, however pale or dark. That nothing else in the picture is yellow is only tested.

## What's only tested
Nothing is left to chance, so a test of every note or every frame covers all that one fitting's film can do. These are tested that way, with the usual fitting:
- Each note's path is about as long as a string pulled tight around the houses, and it reaches her in its time. By the last week she hears every high note that's in sight, and she never hears one through three cells of houses, or one whose string is more than 1.2 cells longer than a straight line.
- A note starts to bloom in the frame that she hears it.
- Each frame has the same street as it would if she heard nothing, but for her wince and the camera's tremble. All her blooms, the doorways and the caption are added to that.
- It becomes too much in the fourth week. Then every sound but the whistle is learned, and stays on its own doorway.
- While she learns a sound, its shapes fly to the doorway from where she heard the note. What has reached the doorway is behind whoever stands in front of it.
- No house or pattern cuts into a disc on the near road, and such a disc hides none of the couple, the buses, the neighbors or the trees. Discs on the far road pass behind the lower terrace, and no disc changes sides.
- The diary has a sound as learned in the week that it settles.
- The caption's row shows a sound from the frame that she first hears it.
- No caption says a thing before it's true, and each then fades in and stays. With `sheet --at`, it's in full from that frame, and the rest of the margin is as in the film.
- No shape but the whistle's is yellow, or has a color that could mix to yellow at an edge.
- Her strain makes a note louder only by the share of its sound that she hasn't yet learned, and leaves a learned sound's blooms alone.
- A note that rings into a walk from before it is as loud as it would be at the first frame.
- Clouds only drift, and come and go at the edges. This covers all ten weeks.
- The saved soundtrack has every note that she hears during a walk, with the walks in order.

Other fittings are too many to try them all, so these are tested on some:
- On 72 random fittings, a separate model agrees on which are refused, for which sound, and when each sound settles.
- On every frame of 16 random ones, it's far too much before it's tidy, the whistle comes last, and each walk between the first and the last has the right line at the right time, in the film and with `sheet --at`. Their plain sheets have the right moments, with the lines in full.
- On eight, changing the later weeks changes no earlier walk's lines in the diary, or four of its frames.
- The rules about discs, yellow and learned sounds are also tested on chosen walks of a very loud fitting, a long one or a short one.
- Any fitting reads back from what `aid` prints. For the usual one and a ten-week one, giving it back changes no byte that a command prints.
- A bar is taller for each quieter level and never invisible, grows over 18 frames, and touches no words.

These are tested on samples:
- Sound fills the open street and enters no house. Three cells of houses stop every high sound, and a low one gets around a terrace.
- Whoever makes a sound is there in every walk, from the first frame.
- The shapes are discs, triangles, a zigzag, confetti and a thread of dots, as the spec says, and each adjustment admits smaller ones. Ripples bend around the houses.
- In the finished pixels, each sound opens at its source, the fourth week is crowded, and each pattern is on its own doorway.
- In the WAV file, a note of each sound begins in the frame that it blooms, at about its pitch. A note that she hears clearly is louder than one that she only just hears.
- Above its margin, each picture of `sheet --at` is the film's own frame, pixel for pixel.
- No command saves over its fitting, by another spelling or a link, and `film` leaves no frame after its ending. Those refusals change no file.
- The painter, the commands, and the PPM and WAV formats.

No test can say whether the street is beautiful. The soundtrack's levels have been measured, but nobody has listened to it.

## The code
src/street.stet and walk.stet are the place and the people's movements. sounds.stet makes the notes, spread.stet carries them, fitting.stet has the aid's settings, hearing.stet decides which notes she hears, and story.stet follows her through the weeks. refusals.stet says why a fitting doesn't tell the story. film.stet puts each frame together from the other modules, which draw. Each module's tests are in it or beside it. frames.tests looks at finished frames, and any_fitting.tests tries random fittings.
