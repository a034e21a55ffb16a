# Notes

## Open questions
None.

## Rules that must always hold
1. Every sound is being made from the first frame, his whistling too. Only her hearing changes: every walk has exactly the same sounds.
2. Nothing blooms unless it has reached her and she can hear it.
3. Low sounds bend around buildings. High ones need a nearly clear path: one can clip the corner of a house, but three cells of houses stop it.
4. At first she hears only buses, and no adjustment takes a sound away from her.
5. It gets far too much before it gets tidy. She only learns a sound that she has heard, and then it stays on its own doorway.
6. The whistle comes last, and nothing else in the film is yellow.
7. No caption says a thing before it's true.
8. Once she has learned a sound, her strain makes it neither wilder nor louder.
9. No house cuts into a disc on the near road.
10. Changing a later week's setting never changes an earlier walk's frames, or its lines in the diary.
11. Every fitting that's accepted keeps all of these rules.
12. Giving back what `aid` prints changes no byte of any output.
13. Above its margin, each picture on the sheet is the film's own frame, pixel for pixel.
14. No command replaces the fitting that it was given, and a refused command changes no file.
15. On any sheet, no line is half-faded, and none is printed before it's true.

## Other rules
- In the usual fitting the aid is adjusted before weeks 2, 3, 4 and 7. In weeks 5 and 6 only she changes.
- A fitting's numbers are plain digits, with no sign. Its lines may end in CR LF, it may begin with a byte-order mark, and a comment may hold any bytes.
- `aid` prints every line of the fitting, even one that changes nothing, and none of its comments.
- A sound has settled before the last walk only if the diary lists it as learned in an earlier week.
- The small daily surprises are silent. The last walk has the snail, and the others take the other six in turn, starting over in week 7.
- Spring comes on in the sky and the trees by the week's number, and stays as it is after week 7. "Only her hearing changes" is about the sounds.
- Clouds drift in and out at the edges, and never appear or vanish during a walk. They're somewhere else on each walk.
- The street has been going for five seconds when a walk begins, so its first frame already has blooms. The diary counts the notes of those seconds too.
- The dots on the ground retrace a low or middle note's wave front, slowed down, after she has heard it. They stop once she has learned the sound.
- Her strain grows with the sounds that she has met and not yet learned. It makes a sound larger, wilder and louder by the share of it that she hasn't yet learned: fully before the lesson, by half as much halfway through, and not at all afterwards. A sound is quieter once she has learned it.
- A note is louder the more clearly she hears it. Its volume is set as it reaches her, and doesn't change if a lesson ends while it rings. A note from the five seconds before a walk is as loud as if it had reached her at the first frame.
- From the walk after the first that ends with her strain full, she learns whichever unfamiliar sound she hears next, and each takes two and a half seconds, as its shapes fly to the doorway from where she heard the note. A lesson can run on into the next walk, and the diary then lists it there.
- The buses settle on the depot, the sparrows on the house with the nest and the bicycle on the cycle shop. The whistle settles nowhere, and stays beside her.
- A learned sound still blooms at its source, but small. Its doorway keeps its pattern even when she can't hear it, and the pattern swells when she does.
- Rule 3 is about how sound travels, which no fitting changes. A fitting whose low level stays above 82 dB is accepted, though every bus that has come two cells out of its way is then too faint for her.
- A high sound fades quickly with each cell of houses on the straight line to her, so a faint one is lost sooner than a loud one.
- A disc on the near road is in front of the lower terrace and its patterns, but behind the couple, the buses, the neighbors and the trees. One on the far road passes behind that terrace.
- A disc keeps to one side of a house all its life. At the terrace's ends it's in front if the bus made its note nearer than the terrace's doors, and otherwise behind. Where the two kinds overlap, the near one is on top.
- In the film, the line beside the week's name is blank until its moment, then fades in over 18 frames and stays. The first walk's shows from the first frame if she has heard a bus by then, and otherwise waits for one: with a low level of 90 dB or more in week 1, until frame 11 or 30. The last walk's waits for 150 frames.
- Each walk between takes the first line that applies, and it waits until that happens in that walk: her strain first becomes full, the last street sound settles, a lesson begins, she first hears the sparrows, she first hears the cello. With none, only the week's name shows.
- The aid's bars have one scale in every fitting. They stand still in the first walk, and grow over the first 18 frames of a walk whose setting is new.
- Without `--at`, which moment of a walk is on the sheet goes by the walk's line. If the line isn't true yet at that moment, the sheet takes the frame at which it comes true, and either way it's in full ink. The last walk's first picture has no line.
- With `--at`, a line is in full ink from the very frame that it comes true. The last walk's is true all along, so it's printed whatever N is, without the film's wait of 150 frames.
- The soundtrack has one gain for the whole film, so a later week's setting can change how loud an earlier walk is in the file.
- Only houses block sound. Trees, buses and people don't.
- Nothing is left to chance: a frame is the same on every run.
- A width is from 16 to 7,680 pixels, and the height is 9/16 of it, rounded down.
- `film` names each file by its frame's number, as in 0720.ppm. It makes the folder, replaces frames of the same name and leaves other files alone. Stopping it can leave a hidden file.
- A frame's name is exactly four digits and `.ppm`. If the folder has one that's numbered past the whole film's last, whatever `--week` or `--every` chooses, that's a wrong command line, and `film` names the lowest. Only the name counts, so it may be a link or a folder.
- Saving over the fitting, by any name for that file, is a wrong command line. That includes a frame that `film` is about to save.
- `film` never saves through a link, and can't see where one leads if it leaves the folder. With `--aid`, such a link at a chosen frame's name stops it with exit code 1 before it saves anything.
- The exit code is 2 for a wrong command line or a refused fitting, and 1 if something can't be read or saved. A frame or a week past the film's end is a wrong command line. If the output pipe closes, it's 1 for `film`, `diary`, `aid` and `chart`, and 141 for the others.
