# The Street Comes Back

A woman and her husband take the same walk to the bakery for seven weeks, while her new hearing aid is tuned. Sound spreads through the street cell by cell, and whatever she hears blooms at its source as flat, bright shapes.

| Week | Frames | What happens |
|-|-|-|
| 1 | 0–239 | Only the big slow discs of the buses |
| 2 | 240–479 | Rings from a handbell, waves from a cello, half moons from a dog |
| 3 | 480–719 | Triangles of sparrows, a zigzag bicycle chain, a cobbler's squares |
| 4 | 720–959 | Cups, scissors, a watering can, confetti from a paper bag. It's far too much |
| 5, 6 | 960–1439 | She learns the sounds one at a time, and each settles on its own doorway |
| 7 | 1440–1679 | A thread of tiny yellow dots |

## Running it
`stet build` writes the program to tmp/main.

    tmp/main sheet -o story.ppm                # the whole story in eight pictures: start here
    tmp/main frame 870 --width 1920 -o a.ppm   # one frame
    tmp/main film week4 --week 4 --every 12    # a frame for each second of one walk
    tmp/main film frames                       # all 1,680 frames, which take 2.6 GB
    tmp/main sound -o walk.wav                 # what she hears, in time with the frames
    tmp/main diary                             # what she hears and learns in each week

The frames are meant to be shown at 12 a second, and last 140 seconds. They're 960 by 540 unless you give `--width`, and take some seconds to paint. `film -` prints them one after another, for a video encoder to read.

## What's proved
These hold for any path that a sound might take to her. Working out that path is only tested.
- In the first week she can hear nothing but buses.
- No adjustment takes a sound away.
- She can't hear the whistle before the seventh week. Then she does, if it comes straight to her from within five cells.
- She never hears a high sound that has to go two cells out of its way. She always hears a bus that goes up to 20 cells out of its way, on a path of up to 80.

And these:
- Every sound's rhythm has a note on the first frame.
- Of the notes that reach her, she hears just those that are loud enough for that week's setting.
- She only learns a sound from a note that she has heard, and learns none twice.
- The whistle's shapes are given the palette's yellow, and no other sound's are.

## What's only tested
- Sound fills the open street, enters no house, and travels about as far as a string pulled tight around the corners.
- Every note is made and reaches her in its time. The street is simulated once, and all seven walks share it.
- Only what she has heard blooms, and it opens at its source.
- It becomes too much in the fourth week. Then every sound but the whistle is learned, and stays on its own doorway.
- In a sample of the frames, nothing is yellow but the whistle.
- The painter, the commands, and the PPM and WAV files. The soundtrack's levels have been measured, but nobody has listened to it.

## The code
src/street.stet and walk.stet are the place and the people's movements. sounds.stet makes the notes, spread.stet carries them, hearing.stet decides which she hears, and story.stet follows her through the weeks. film.stet puts each frame together from the other modules, which draw.
