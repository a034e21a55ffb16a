# Reviews

## 2027-01-06, after `sheet --at`
**No bug found.**

### What I tried
- 1,000 random fittings, many of them barely loud enough, against a separate model that shares only the notes and their levels. It agreed on all 523 diaries, and on the sound named in all 477 refusals.
- `sheet --at` on three fittings, at eleven moments and at widths 16, 47, 191 and 333. Above the margin, all 341 pictures matched the film's frames. In the usual fitting, each line appears at just the frame that NOTES.md gives.
- Odd values for `--at`, `--every`, `--week`, `--width` and a frame's number, and `--at` on other commands.
- Fitting files with a byte-order mark, CR LF, lone CRs, UTF-16, stray bytes in comments or 55 MB of padding. Also one that's doubled, cut short at each byte, piped in from `aid`, or replaced during a film.
- Saving through a link, to a pipe, to a full device and to a missing folder, and two films into one folder at once.
- The whole film at the usual width (16 s), and 16 frames of the loudest fitting's crowded walk at width 7680 (6 s).
- I looked at sheets of the usual, the faintest and the loudest fittings. I didn't listen to the soundtrack.

### For the owner to decide
None of these breaks a written rule, though the second departs from the ticket to keep one. A `/` separates a fitting's lines.
1. **A shorter film leaves the old ending in its folder.** Run `film d`, and then `film d --aid FILE` with `1 10 67 61 58 / 2 10 10 21 10 / 5 10 10 10 10`. The new film has 1,200 frames, but the folder has 1,680, and nothing is said. An encoder would play the old weeks 6 and 7 after the new ending. NOTES.md says that other files are left alone. Should it warn?
2. **`sheet --at` leaves out a line that isn't true yet,** which is the open question in NOTES.md. With `--at 50`, weeks 2, 4 and 6 look just like walks that have no line. Other fittings wait longer: with `1 94 120 120 120 / 2 94 61 54 49 / 10 94 61 20 49`, "It is all far too much." is missing even at `--at 200`, and comes at 221.
3. **The plain sheet can miss the story's turning point.** With that same fitting, week 2's picture has no line, and week 1's is half-faded, which the last ticket calls a misprint on a sheet of one moment.
4. **An accepted fitting can have almost no buses.** With that fitting again, she hears one bus note in each walk. So the early street has a single disc, and no low sound is seen to come around a building, which the spec asks for. NOTES.md allows it. Should it be refused?
5. **A disc that has closed can open again, with no new note.** With `1 50 85 90 95 / 2 50 48 50 39 / 10 50 48 20 39`, the last coral disc behind the near bus shrinks in frames 298 to 303, and is gone in 307. It's back in 312, and large in 325, as her strain shoots up. It can pass for part of the crowding.
6. **A later week changes how loud an earlier walk is in the WAV,** as NOTES.md says. Week 1 peaks at 8,383 in the usual fitting, and at 11,397 with `1 50 85 90 95 / 2 50 61 54 49 / 10 50 61 20 49`, though its setting is the same. That could mislead someone who compares two fittings by ear.
7. **`sheet --aid mine.txt -o mine.txt` replaces the fitting with the picture,** and gives no warning.

## 2027-01-06, a second look
**One small bug, in the soundtrack.** A `/` separates a fitting's lines.

### The bug
**A sound that she learned late in one walk opens the next as if she were still learning it.**
- **Input:** `sound --aid FILE`, with `1 50 85 90 95 / 2 50 59 52 49 / 7 50 59 20 49`.
- **Right answer:** the buses are just as quiet in week 4 as in weeks 5 and 6. They settle at frame 705, the diary has them as learned in week 3, and the setting doesn't change. NOTES.md says that a learned sound is quieter, and that a note's volume is set as it reaches her. Every note of week 4 reaches her after that lesson has ended, even those of the five seconds before its first frame.
- **What it did:** the buses are louder for about the first second of week 4 (60 s into the file). Over the walk's first six frames, the 82 Hz hum has an amplitude of 792, against 558 in both later weeks, and the 55 Hz hum has 531 against 454. They agree by frame 744.
- **How much it matters:** little. It's about 3 dB, while the walk is fading in. By my model it doesn't touch the usual fitting, and I found no fitting in which her strain adds to it, which would break rule 8.

### What I tried
- The joins between walks: a model of the lessons, fed with the program's own notes, on some 27,000 accepted fittings. I measured the case above in the saved WAV.
- When each sound is first heard, at every level. None comes late enough in a walk for the diary and the captions to disagree on which week is too much.
- Every pixel of the usual film and of a very loud ten-week one. There's no strong yellow before the last walk (the nearest is a dull ochre, c3a858), there's some in every frame of it, and the tremble never bares the frame's edge.
- Doing just what each refusal advises, starting from 100 random fittings. None of the 498 complaints from the first three checks came back.
- `film` to a folder, `film -` and `frame` give the same bytes. The film and the WAV are the same on one core as on four.
- Names with line breaks, quotes, escapes and bytes that aren't UTF-8. Empty paths, `-`, a folder for a file, and a closed standard output.
- Stopping `film` with INT, TERM and KILL. No frame was cut short.
- The ten-week sheet at width 7680 (4 s, 2.5 GB of memory).
- I looked at frames of lessons, dips and the close-up. I didn't listen to the soundtrack either.

### For the owner to decide
Neither breaks a written rule. The seven above still stand.
1. **A piece of cloud appears from nowhere in the usual film.** Compare the top left corners of `frame 1026` and `frame 1027`. It's faint, and 24 pixels long.
2. **Stopping `film` can leave a hidden file in its folder,** such as `.0045.ppm.cc0f8a636a79acf3.saving~`. It happened in two of nine tries, once with INT, which Ctrl-C sends. `*.ppm` doesn't match it.
