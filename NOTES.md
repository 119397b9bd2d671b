# Notes

## Open questions
- Is it all right that about two rush numbers in three now give a different morning? Without their remarks, two guests with a train would have had the same size, style and wear, and I'd have had to guess between them. To keep rule 4, those mornings are dealt differently.

## Rules that must always hold
These hold on every shift.

1. Every pair has exactly one owner, and is always on a mat, in a hand or on someone's feet.
2. I have only two hands. A hand, a mat or a guest's feet never hold more than one pair.
3. Guests accept or reject shoes by size and style alone. Nobody turns down their own pair, or walks off in one that doesn't fit.
4. The written clues tell every pair from all the others, so I never have to guess. A pair belongs to the guest of its size who fits all three clues or, if nobody does, to the only one with no remark who fits the other two.
5. A guest who finds an empty mat rings the desk.
6. Every pair starts at a wrong door.
7. The list at the end has every swap and every complaint, and none that didn't happen.
8. The key gives every clue that the guest book can show, with the meaning that the game really uses.
9. The pair that I'm looking at is always within reach, and I'm looking at one whenever one is.
10. Once the clock has moved, `q` never gives up a morning without asking.
11. Every morning that's dealt can be won: pressing the head porter's keys, and then waiting for the gong, is spotless, with no swap and no complaint.
12. The same shift and number always give the same morning, however I reach it.
13. On the rush shift, no screen shows a remark for a guest with a train. Every other guest, on every shift, has a remark.

## Other rules
- The morning runs from 5:00 to the gong at 7:00, when every guest who is still in opens the door, dressed.
- The clock moves only with the porter, so reading clues is free.
- A step, a flight down or a use of a hand takes 15 seconds, and a flight up takes 30. Anything that moves neither the porter nor a pair is free, apart from waiting.
- A full hand can trade its pair for the one on a mat in one move.
- Shifts differ only in who rises early and who leaves a remark. Quiet has four guests, at 5:45, 6:00, 6:15 and 6:30, with no trains. Usual has twelve, from 5:15 to 6:38. Rush has twenty-four, one every four minutes from 5:10 to 6:42. On those two, every second one has a train.
- Where a guest left no remark, the open page and the whole book say "(no time to write)", all morning and after they've gone. The instructions mention it on the rush shift alone.
- A guest with no remark may share a size, style and wear with a guest who has one, but never with another who has none.
- An early riser peeks every ten minutes until they leave.
- `--shift` chooses the shift, which is usual by default. Any other value ends with status 2 and a message that names the three.
- Until the clock has moved, `s` on the instructions or in the corridors deals the same number on the next shift, and stays on that screen. Both mention `s` only while it works.
- The instructions, the corridors and the manager's list show the shift and the whole number.
- Guests who look out at the same time do so in the order of their rooms, and see what the move that ends then has left on the mat.
- A guest wears a plausible pair away as soon as they're dressed. An early riser with a train to catch is dressed at the first peek, and any other at the second.
- A guest leaves a rejected pair on the mat. They complain if they're dressed, and only grumble if they aren't.
- Every ring at the desk counts as a complaint, and so does every rejection by a dressed guest, even if they've complained before. A grumble doesn't.
- Every third early riser usually starts with a plausible pair that isn't theirs.
- If more guests look out at once than "Overheard" has rows, as they can on the rush shift, its last row has the rest in brief.
- A pair that's been worn away can't be got back. Swaps aren't revealed until the end.
- Each size from 5 to 12 has five guests. Size and style can be seen from anywhere, but mud and wear only within reach.
- The key to the clues has each clue once, worded as in the guest book, beside its style, wear or mud, worded as on a pair. It's the same on every morning, and reading it changes nothing.
- The instructions, the whole book and the key each close with their own key, Enter, Escape or Space.
- A mat is ticked if its pair is chalked for that room, or is unchalked, was put there by the player and has the guest's size. The tick goes if the guest rejects the pair. "Up next" leaves out ticked mats.
- After a step, a flight of stairs or a trade, the player looks at a carried pair that isn't chalked, if there is one, or else at the mat. A pair that's just been picked up comes first.
- Waiting, walking into a wall and using a hand that moves nothing keep the chosen pair, however it was chosen. If a guest wears it away meanwhile, the game chooses afresh, as after a step.
- `q` quits at once before the first move and after the gong. In between it asks: `y` quits with status 0, and `n` or Escape doesn't. The question stays through a resize.
- The game pauses while the terminal is too small. Only `q` and the answers to its question work. A page or a question that was open comes back when the terminal is enlarged, even after `q` and `n`.
- The head porter starts where I do, with my hands and my timing. He knows every owner, and needn't be the quickest possible.
- If he finds no spotless round, or the book would leave me to guess, the morning is dealt differently before I see it, with the same times and trains. Usual mornings 0 to 99 never are. Dealing takes under a second.
- `p` opens his round from the manager's list, and does nothing before the gong. The round is the same however I played. `p`, Enter, Escape or Space closes it.
- The round has a line for each use of a hand: the clock afterward, the door, the keys since the line before, and whose pair he leaves and takes. He never waits before he's done, so no line is a wait.
- Every pair is home before the gong in his round, so the clock can be seen after each line.
- A porter is done when his last use of a hand that moved a pair ends. After a spotless morning, the list gives my time and his, and says whether I was quicker, slower or level. After any other it gives neither, and points to `p`.
- Nothing is saved. "Next morning" is the next number, and `r` and `n` keep the shift.
