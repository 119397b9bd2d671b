# Notes

## Open questions
None.

## Rules that must always hold
1. Every pair has exactly one owner, and is always on a mat, in a hand or on someone's feet.
2. I have only two hands. A hand, a mat or a guest's feet never hold more than one pair.
3. Guests accept or reject shoes by size and style alone. Nobody turns down their own pair, or walks off in one that doesn't fit.
4. The written clues tell every pair from all the others, so I never have to guess.
5. A guest who finds an empty mat rings the desk.
6. Every pair starts at a wrong door.
7. The list at the end has every swap and every complaint, and none that didn't happen.
8. The key gives every clue that the guest book can show, with the meaning that the game really uses.
9. The pair that I'm looking at is always within reach, and I'm looking at one whenever one is.
10. Once the clock has moved, `q` never gives up a morning without asking.

## Other rules
- The morning runs from 5:00 to the gong at 7:00, when every guest who is still in opens the door, dressed.
- The clock moves only with the porter, so reading clues is free.
- A step, a flight down or a use of a hand takes 15 seconds, and a flight up takes 30. Anything that moves neither the porter nor a pair is free, apart from waiting.
- A full hand can trade its pair for the one on a mat in one move.
- Twelve guests rise early, from 5:15 to 6:38, and every second one has a train. Each peeks every ten minutes until they leave.
- Guests who look out at the same time do so in the order of their rooms, and see what the move that ends then has left on the mat.
- A guest wears a plausible pair away as soon as they're dressed. An early riser with a train to catch is dressed at the first peek, and any other at the second.
- A guest leaves a rejected pair on the mat. They complain if they're dressed, and only grumble if they aren't.
- Every ring at the desk counts as a complaint, and so does every rejection by a dressed guest, even if they've complained before. A grumble doesn't.
- Every third early riser usually starts with a plausible pair that isn't theirs.
- A pair that's been worn away can't be got back. Swaps aren't revealed until the end.
- Each size from 5 to 12 has five guests. Size and style can be seen from anywhere, but mud and wear only within reach.
- The key to the clues has each clue once, worded as in the guest book, beside its style, wear or mud, worded as on a pair. It's the same on every morning, and reading it changes nothing.
- The instructions, the whole book and the key each close with their own key, Enter, Escape or Space.
- A mat is ticked if its pair is chalked for that room, or is unchalked, was put there by the player and has the guest's size. The tick goes if the guest rejects the pair. "Up next" leaves out ticked mats.
- After a step, a flight of stairs or a trade, the player looks at a carried pair that isn't chalked, if there is one, or else at the mat. A pair that's just been picked up comes first.
- Waiting, walking into a wall and using a hand that moves nothing keep the chosen pair, however it was chosen. If a guest wears it away meanwhile, the game chooses afresh, as after a step.
- `q` quits at once before the first move and after the gong. In between it asks: `y` quits with status 0, and `n` or Escape doesn't. The question stays through a resize.
- The game pauses while the terminal is too small. Only `q` and the answers to its question work. A page or a question that was open comes back when the terminal is enlarged, even after `q` and `n`.
- Nothing is saved. "Next morning" is the next seed.
