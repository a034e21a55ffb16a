# Notes

## Open questions
- The spec wants "small daily surprises", and also that only her hearing changes. So every surprise is silent, and every walk has exactly the same sounds. Should a surprise be allowed to make a noise?
- Buses, sparrows and a bicycle have no doorway, so they settle on the depot, the house with the nest and the cycle shop. The whistle settles nowhere, and stays beside her.

## Rules that must always hold
1. Every sound is being made from the first frame, his whistling too. Only her hearing changes.
2. Nothing blooms unless it has reached her and she can hear it.
3. Low sounds bend around buildings. High ones need a nearly clear path.
4. At first she hears only buses, and no adjustment takes a sound away from her.
5. It gets far too much before it gets tidy. She only learns a sound that she has heard, and then it stays on its own doorway.
6. The whistle comes last, and nothing else in the film is yellow.
