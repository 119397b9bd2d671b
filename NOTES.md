# Notes

## Open questions
- **Does the clock run while the player thinks?** The spec doesn't say. Here it moves only when the porter does, so reading clues is free.
- **When "may" a guest wear a plausible pair away?** Here, as soon as they're dressed. An early riser with a train to catch is dressed at the first peek, and any other at the second.
- **What does a guest do with a pair that they reject?** Here they leave it on the mat. They complain if they're dressed, and only grumble if they aren't.

## Rules that must always hold
1. Every pair has exactly one owner, and is always on a mat, in a hand or on someone's feet.
2. I have only two hands. A hand, a mat or a guest's feet never hold more than one pair.
3. Guests accept or reject shoes by size and style alone. Nobody turns down their own pair, or walks off in one that doesn't fit.
4. The written clues tell every pair from all the others, so I never have to guess.
5. A guest who finds an empty mat rings the desk.
6. Every pair starts at a wrong door.
7. The list at the end has every swap and every complaint, and none that didn't happen.
