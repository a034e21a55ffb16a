# Notes
README.md says what a fitting, a note, strain, a lesson and a line are.

## Rules that must always hold
1. Every sound is being made from the first frame, his whistling too. Only her hearing changes: every walk has exactly the same sounds.
2. Nothing blooms unless it has reached her and she can hear it.
3. Low sounds bend around buildings. High ones need a nearly clear path: one can clip the corner of a house, but three cells of houses stop it.
4. At first she hears only buses, and no adjustment takes a sound away from her.
5. It gets far too much before it gets tidy. She only learns a sound that she has heard, and then it stays on its own doorway.
6. The whistle comes last, and nothing else in the film is yellow.
7. No line shows before it's true, in the film or on a sheet, and on a sheet none is half-faded.
8. Once she has learned a sound, her strain makes it neither wilder nor louder.
9. No house cuts into a disc on the near road.
10. Changing a later week's setting never changes an earlier walk's frames, or its lines in the diary.
11. Every fitting that's accepted keeps all of these rules.
12. Giving back what `aid` prints changes no byte of any output.
13. Above its margin, each picture on the sheet is the film's own frame, pixel for pixel.
14. No command replaces the fitting that it was given, by any name for that file, and a refused command changes no file.

## Other rules
### Fittings
- A fitting's numbers are plain digits, with no sign. Its rows may end in CR LF, it may begin with a byte-order mark, and a comment may hold any bytes.
- `aid` prints every row of the fitting, even one that changes nothing, and none of its comments.
- A sound has settled before the last walk only if the diary lists it as learned in an earlier week.
- Rule 3 is about how sound travels, and not what she hears. A fitting whose low level stays above 82 dB is accepted, though every bus that has come two cells out of its way is then too faint for her.

### Hearing and learning
- The street has been going for five seconds when a walk begins, so its first frame already has blooms. The diary counts the notes of those seconds too.
- Only houses block sound. A high sound fades quickly with each cell of houses on the straight line to her, so a faint one is lost sooner than a loud one.
- Her strain makes a sound larger, wilder and louder by the share of it that she hasn't yet learned: fully before the lesson, by half as much halfway through, and not at all afterwards.
- When she's free to learn, she learns whichever unfamiliar sound she hears next during a walk, and its shapes fly to the doorway from where she heard the note. A lesson can run on into the next walk, and the diary then lists it there.
- The buses settle on the depot, the sparrows on the house with the nest and the bicycle on the cycle shop. The whistle settles nowhere, and stays beside her.
- A learned sound is quieter, and still blooms at its source, but small. Its doorway keeps its pattern even when she can't hear it, and the pattern swells when she does.

### The picture
- A width is from 16 to 7,680 pixels, and the height is 9/16 of it, rounded down.
- The small daily surprises are silent. The last walk has the snail, and the others take the other six in turn, starting over in week 7.
- Spring comes on in the sky and the trees by the week's number, and stays as it is after week 7. "Only her hearing changes" is about the sounds.
- Clouds drift in and out at the edges, and never appear or vanish during a walk. They're somewhere else on each walk.
- The dots on the ground retrace a low or middle note's wave front, slowed down, after she has heard it. They stop once she has learned the sound.
- A disc on the near road is in front of the lower terrace and its patterns, but behind the couple, the buses, the neighbors and the trees. One on the far road passes behind that terrace, and where the two kinds overlap, the near one is on top. A disc keeps to one side of a house all its life: at the terrace's ends it's in front if the bus made its note nearer than the terrace's doors, and otherwise behind.

### The margin
- The first walk's line is about the buses, and the last walk's is about the whistle. Each walk between takes the first line that comes true in that walk: her strain first becomes full, the last street sound settles, a lesson begins, she first hears the sparrows, she first hears the cello. With none, only the week's name shows.
- In the film, a line is blank until it's true, then fades in over 18 frames and stays. The first walk's shows from the first frame if she has heard a bus by then, and otherwise waits for one: with a low level of 90 dB or more in week 1, until frame 11 or 30. The last walk's is true all along, but waits for 150 frames.
- On a sheet, a line is in full ink from the very frame that it comes true, so with `--at` the last walk's is always printed. Without `--at`, each line has its own best moment, and the sheet takes that one, or the frame at which the line comes true if that's later. The last walk then has two pictures, and only the second has its line.
- The aid's bars have one scale in every fitting. They stand still in the first walk, and grow over the first 18 frames of a walk whose setting is new.
- The row of sounds shows each one from the frame that she first hears it.

### The soundtrack
- A note is louder the more clearly she hears it. Its volume is set as it reaches her, and doesn't change if a lesson ends while it rings. A note from the five seconds before a walk is as loud as if it had reached her at the first frame.
- There's one gain for the whole film, so a later week's setting can change how loud an earlier walk is in the file.

### Files and exit codes
- `film` makes its folder, and names each frame by exactly four digits and `.ppm`, as in 0720.ppm. It replaces frames of the same name and leaves other files alone, though stopping it can leave a hidden one. If anything there, even a link or a folder, is named as a frame past the whole film's last, whatever `--week` or `--every` chooses, it refuses the folder and names the lowest. It never saves through a link, and can't see where one leads if it leaves the folder, so with `--aid` such a link at a chosen frame's name stops it with exit code 1 before it saves anything.
- The exit code is 2 for a refused fitting or a wrong command line. That includes a frame or a week past the film's end, a folder that `film` refuses, and saving over the fitting, even as one of `film`'s frames. It's 1 if something can't be read or saved. If the output pipe closes, it's 1 for `film`, `diary`, `aid` and `chart`, and 141 for the others.
