# Notes

## Open questions
None.

## Rules that must always hold
1. Every sound is being made from the first frame, his whistling too. Only her hearing changes: every walk has exactly the same sounds.
2. Nothing blooms unless it has reached her and she can hear it.
3. Low sounds bend around buildings. High ones need a nearly clear path: one can clip the corner of a house, but three cells of houses stop it.
4. At first she hears only buses, and no adjustment takes a sound away from her.
5. It gets far too much before it gets tidy. She only learns a sound that she has heard, and then it stays on its own doorway.
6. The whistle comes last, and nothing else in the film is yellow.
7. No caption says a thing before it's true.
8. Once she has learned a sound, her strain makes it neither wilder nor louder.
9. No house cuts into a disc on the near road.

## Other rules
- The aid is adjusted before weeks 2, 3, 4 and 7. In weeks 5 and 6 only she changes.
- The small daily surprises are silent.
- Spring comes on over the weeks, in the sky and the trees. "Only her hearing changes" is about the sounds.
- The street has been going for five seconds when a walk begins, so its first frame already has blooms. The diary counts the notes of those seconds too.
- The dots on the ground retrace a low or middle note's wave front, slowed down, after she has heard it. They stop once she has learned the sound.
- Her strain grows with the sounds that she has met and not yet learned. It makes a sound larger, wilder and louder by the share of it that she hasn't yet learned: fully before the lesson, by half as much halfway through, and not at all afterwards. A sound is quieter once she has learned it.
- A note is louder the more clearly she hears it. Its volume is set as it reaches her, and doesn't change if a lesson ends while it rings.
- From week 5 she learns whichever unfamiliar sound she hears next, and each takes two and a half seconds, as its shapes fly to the doorway from where she heard the note. A lesson can run on into the next walk, and the diary then lists it there.
- The buses settle on the depot, the sparrows on the house with the nest and the bicycle on the cycle shop. The whistle settles nowhere, and stays beside her.
- A learned sound still blooms at its source, but small. Its doorway keeps its pattern even when she can't hear it, and the pattern swells when she does.
- A high sound fades quickly with each cell of houses on the straight line to her, so a faint one is lost sooner than a loud one.
- A disc on the near road is in front of the lower terrace and its patterns, but behind the couple, the buses, the neighbors and the trees. One on the far road passes behind that terrace.
- A disc keeps to one side of a house all its life. At the terrace's ends it's in front if the bus made its note nearer than the terrace's doors, and otherwise behind. Where the two kinds overlap, the near one is on top.
- The line beside the week's name is blank until its moment, then fades in over 18 frames and stays. Week 2's waits until she first hears the cello, week 4's until her strain is full, week 5's until her first lesson begins, and week 6's until every sound but the whistle has settled. Week 7's waits for 150 frames. Those of weeks 1 and 3 show from the first frame.
- Only houses block sound. Trees, buses and people don't.
- Nothing is left to chance: a frame is the same on every run.
- A width is from 16 to 7,680 pixels, and the height is 9/16 of it, rounded down.
- `film` names each file by its frame's number, as in 0720.ppm. It makes the folder, replaces frames of the same name and leaves other files alone.
- The exit code is 2 for a wrong command line, and 1 if something can't be saved. If the output pipe closes, it's 1 for `film` and `diary`, and 141 for the others.
