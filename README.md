# The Street Comes Back

A woman and her husband take the same walk to the bakery for seven weeks, while her new hearing aid is tuned. Sound spreads through the street cell by cell, and whatever she hears blooms at its source as flat, bright shapes.

| Week | Frames | What happens |
|-|-|-|
| 1 | 0–239 | Only the big slow discs of the buses |
| 2 | 240–479 | Rings from a handbell, waves from a cello, half moons from a dog |
| 3 | 480–719 | Triangles of sparrows, a zigzag bicycle chain, a cobbler's squares |
| 4 | 720–959 | Cups, scissors, a watering can, confetti from a paper bag. It's far too much |
| 5, 6 | 960–1439 | She learns the sounds one at a time, and each settles on its own doorway |
| 7 | 1440–1679 | A thread of tiny yellow dots |

## Running it
`stet build` writes the program to tmp/main.

    tmp/main sheet -o story.ppm                # the whole story in eight pictures: start here
    tmp/main frame 870 --width 1920 -o a.ppm   # one frame
    tmp/main film week4 --week 4 --every 12    # a frame for each second of one walk
    tmp/main film frames                       # all 1,680 frames, which take 2.6 GB
    tmp/main sound -o walk.wav                 # what she hears, in time with the frames
    tmp/main diary                             # what she hears and learns in each week

The frames are meant to be shown at 12 a second, and last 140 seconds. They're 960 by 540 unless you give `--width`, and take some seconds to paint. `film -` prints them one after another, for a video encoder to read.

## What's proved
These hold for any path that a sound might take to her. Working out that path is only tested.
- In the first week she can hear nothing but buses.
- No adjustment takes a sound away.
- She can't hear the whistle before the seventh week. Then she does, if it comes straight to her from within five cells.
- From the fourth week she hears any other sound that comes straight to her from within 60 cells. Which sounds the second and third weeks let in is only tested.
- She never hears a high sound if three cells of the straight line to her are inside houses, or if it has to go two cells out of its way.
- She always hears a bus that goes up to 20 cells out of its way, on a path of up to 80.

These hold for whatever notes reach her, which are the same on all seven walks. Making the notes and carrying them to her is only tested.
- In each week she hears just those notes that are loud enough for that week's setting, and none before it's made.
- A note is chosen to bloom only if it has reached her and she can hear it. That it then does bloom, and how it looks, is only tested.
- She has met a sound from the moment that she first hears it. In the first week she has met nothing but buses, and she doesn't meet the whistle before the seventh.
- She only learns a sound from a note that she has heard, in the fifth walk or later. She learns none twice, and never the whistle.
- Her lessons are at least two and a half seconds apart. In those walks she passes up a street sound's note only if she has already begun on that sound, or is busy with another.
- A sound doesn't begin to settle before she has met it. It has settled two and a half seconds after its lesson begins, and stays settled. Drawing it on its doorway is only tested.

And these:
- Every sound's rhythm has a note on the first frame.
- The frames' numbers run through each walk in turn.
- The whistle's color is a yellow, and no other sound's is, however pale or dark. That the drawing keeps to those colors is only tested.

## What's only tested
Nothing is left to chance, so a test of every note or every frame covers all that the film can do. These are tested that way:
- Each note's path is about as long as a string pulled tight around the houses, and it reaches her in its time. By the last week she hears every high note that's in sight, and she never hears one through three cells of houses, or one whose string is more than 1.2 cells longer than a straight line.
- A note starts to bloom in the frame that she hears it.
- Each frame has the same street as it would if she heard nothing, but for her wince and the camera's tremble. All her blooms, the doorways and the caption are added to that.
- It becomes too much in the fourth week. Then every sound but the whistle is learned, and stays on its own doorway.
- While she learns a sound, its shapes fly to the doorway from where she heard the note. What has reached the doorway is behind whoever stands in front of it.
- No house or pattern cuts into a disc on the near road, and such a disc hides none of the couple, the buses, the neighbors or the trees. Discs on the far road pass behind the lower terrace, and no disc changes sides.
- The diary has a sound as learned in the week that it settles.
- The caption's row shows a sound from the frame that she first hears it.
- No caption says a thing before it's true, and each then fades in and stays.
- No shape but the whistle's is yellow, or has a color that could mix to yellow at an edge.
- Her strain makes a note louder only by the share of its sound that she hasn't yet learned, and leaves a learned sound's blooms alone.
- The saved soundtrack has every note that she hears during a walk, with the walks in order.

These are tested on samples:
- Sound fills the open street and enters no house. Three cells of houses stop every high sound, and a low one gets around a terrace.
- Whoever makes a sound is there in every walk, from the first frame.
- The shapes are discs, triangles, a zigzag, confetti and a thread of dots, as the spec says, and each adjustment admits smaller ones. Ripples bend around the houses.
- In the finished pixels, each sound opens at its source, the fourth week is crowded, and each pattern is on its own doorway.
- In the WAV file, a note of each sound begins in the frame that it blooms, at about its pitch. A note that she hears clearly is louder than one that she only just hears.
- The painter, the commands, and the PPM and WAV formats.

No test can say whether the street is beautiful. The soundtrack's levels have been measured, but nobody has listened to it.

## The code
src/street.stet and walk.stet are the place and the people's movements. sounds.stet makes the notes, spread.stet carries them, hearing.stet decides which she hears, and story.stet follows her through the weeks. film.stet puts each frame together from the other modules, which draw. Each module's tests are in it or beside it, and frames.tests looks at finished frames.
