# The Street Comes Back

This program paints a short film, and makes its soundtrack. A woman and her husband take the same walk to the bakery week after week, while her new hearing aid is tuned. Sound spreads through the street cell by cell, and whatever she hears blooms at its source as flat, bright shapes. You can tune the aid yourself, and the story follows.

## Five words
- A **note** is one occurrence of a sound, such as one bark of the dog. The street has twelve sounds, and they make the same notes on every walk.
- A **fitting** says how her aid is set in each week. The film has one walk for each of those weeks.
- Her **strain** is how overwhelmed she is. It grows with the sounds that she has heard and not yet learned, and when it's full, the street is far too much.
- A **lesson** is the two and a half seconds in which she learns one sound. By its end, that sound has settled into a pattern on its own doorway.
- A walk's **line** is the sentence under the picture, such as "Only the buses." Beside it are four bars that show how the aid is set, from low to highest pitch, and a row of the sounds that she has heard.

## Making the film
Run these in the project's folder:

    stet build
    tmp/main sheet -o tmp/story.ppm
    tmp/main film tmp/frames --width 320

The first builds the program. The second saves a sheet, which is the whole story in eight pictures on one page. The third saves the film as 1,680 PPM frames, which last 140 seconds when they're shown at 12 a second. At this width they take 290 MB. Without `--width` they're 960 by 540, and take 2.6 GB. Nothing is left to chance, so every run gives the same bytes.

The usual fitting adjusts the aid before weeks 2, 3, 4 and 7, and tells this story:

| Week | Frames | What happens |
|-|-|-|
| 1 | 0–239 | She hears only the buses, as big slow discs. |
| 2 | 240–479 | A handbell makes rings, a cello makes waves and a dog makes half moons. |
| 3 | 480–719 | The sparrows are triangles, a bicycle chain is a zigzag and a hammer makes squares. |
| 4 | 720–959 | Cups, scissors, a watering can and a paper bag join in. It's far too much. |
| 5, 6 | 960–1439 | She learns the sounds one at a time, and each settles on its own doorway. |
| 7 | 1440–1679 | A thread of tiny yellow dots appears. It's his whistle. |

These are the other things that it can do:

    tmp/main sound -o tmp/walk.wav                 # what she hears, in time with the frames
    tmp/main frame 870 --width 1920 -o tmp/a.ppm   # one frame
    tmp/main film tmp/week4 --week 4 --every 12    # a frame for each second of one walk
    tmp/main film - --width 96 > tmp/all.ppm       # one frame after another, for a video encoder
    tmp/main sheet --at 200 -o tmp/same.ppm        # frame 200 of each walk, and then the last frame
    tmp/main diary                                 # what she hears and learns in each week
    tmp/main chart                                 # each sound's level, and how much of it she hears

## Fitting the aid yourself
`aid` prints the fitting, and every command takes another one with `--aid FILE`.

    tmp/main aid > tmp/mine.txt                    # edit this, with the chart beside you
    tmp/main sheet --aid tmp/mine.txt -o tmp/mine.ppm

Each row of the file has five whole numbers, separated by spaces or tabs: a week, and the quietest level that she then hears at low, middle, high and highest pitch. Blank rows are ignored, and so is anything from `#` on. Weeks start at 1, rise, and stop at 10 or sooner. Levels are from 10 to 120 dB, and none is higher than in the row before. An unlisted week keeps the setting before it, and the last row is the last walk.

For each sound, `chart` gives its pitch, the level of its loudest note at her ear, how many of its notes she hears in each week, and how many come her way. She hears a note if its level is at least the aid's at that pitch.

A fitting is refused at its first bad row. It also has to tell the story, so these are checked in order, and the first sound at fault is named:
1. In week 1 she hears the buses, and nothing else.
2. She first hears the whistle in the last walk.
3. She hears every other sound before the last walk.
4. Those have all settled before the last walk begins. She starts learning in the walk after the first that ends with her strain full, and it takes her two walks or more.

NOTES.md has the rules that must always hold, and the finer points.

## What's proved
`stet prove` shows these for every fitting that's accepted:
- She hears only the buses in the first week, and the whistle only in the last. By then every other sound has settled.
- No adjustment takes a sound away from her.
- The same notes reach her on every walk, and none does so before it's made.
- She never hears a high sound that's found to cross three cells of houses, or to go two cells out of its way.
- Only a note that she has heard is chosen to bloom.
- She learns one sound at a time, and only from a note that she has heard. Once it has settled, it stays settled.
- The whistle's color is a yellow, and no other sound's is.
- `sheet --at N` chooses frame N of each walk, and then the last frame.

## What's only tested
The proofs stop at what she hears and learns, and what's chosen to be shown. Making the notes, finding their paths and levels, and producing the pictures, sound and text are only tested, by `stet test --scripts`.

These are tested on every note or frame of the usual fitting:
- Low sounds bend around the houses, and high ones need a nearly clear path.
- Each note that she hears during a walk starts to bloom in that frame, and is in the soundtrack.
- It's far too much before it's tidy. A learned sound stays on its own doorway, and her strain makes it neither wilder nor louder.
- No line shows before it's true, and none is half-faded on a sheet.
- Nothing but the whistle is yellow, and no house cuts into a disc on the near road.

These are tested on samples:
- On random fittings, a separate model agrees on which are accepted, and on when each sound settles. Their stories come in the right order, with true lines.
- Changing a later week changes no earlier walk's frames, or its entry in the diary.
- Giving back what `aid` prints changes no output.
- Above its margin, each picture on a sheet is the film's own frame.
- No command saves over its fitting, `film` leaves no frame after its ending, and a refused command changes no file.

No test can say whether the street is beautiful. The soundtrack's levels have been measured, but nobody has listened to it.

## The code
The modules are in src/.

| Job | Modules |
|-|-|
| The place | `street` is the map, and `walk` has the clock and the people's movements. |
| Her hearing | `sounds` makes the notes, and `spread` carries them. `fitting` has the aid's settings, and `hearing` decides which notes she hears. |
| Her story | `story` follows her strain and her lessons through the weeks. `refusals` has a fitting's four checks, and `lines` says which line a walk has and when it shows. |
| The pictures | `film` puts a frame together, and `sheet` a page of them. `scenery`, `houses`, `people`, `buses`, `surprises`, `blooms`, `doorways` and `caption` draw the parts, with `motifs`, `lettering`, `shapes` and `palette`. They draw on a `picture`, which `camera` moves and `raster` turns into pixels. |
| Sound and text | `soundtrack` makes the WAV, and `reports` words the diary and the chart. |
| The command | `main` is the command line. `footage` saves a run of frames, and `output` keeps any command from saving over its fitting. |

Each module's tests are either in it or beside it, and the sample fittings are in fitting.tests. Three test files span the modules: frames.tests looks at finished pixels, yellow.tests looks for stray yellow, and any_fitting.tests tries random fittings. test/run.sh runs the built program at its largest sizes.

The spec functions and the tests' slow models, such as `frame_of`, `model_of` and `news_of`, repeat the code's work on purpose. Keep them apart from it, so that one slip can't change both.
