# Notes

## Rules that must always hold
These hold on every shift.

1. Every pair has exactly one owner, and is always on a mat, in one of the porter's two hands or on someone's feet. None of those ever holds more than one pair.
2. Every pair starts at a wrong door.
3. Guests accept or reject shoes by size and style alone. Nobody turns down their own pair, or walks off in one that doesn't fit.
4. A guest who finds an empty mat rings the desk.
5. The written clues tell every pair from all the others, so the player never has to guess. A pair belongs to the guest of its size who fits all three clues or, if nobody does, to the only one with no remark who fits the other two.
6. On the rush shift, no screen shows a remark for a guest with a train, even after they've gone. Every other guest, on every shift, has a remark.
7. The key gives every clue that the guest book can show, once, with the meaning that the game really uses.
8. The list at the end has every swap and every complaint, and none that didn't happen.
9. The pair that the player is looking at is always within reach, and there is one whenever any pair is.
10. Once the clock has moved, `q` never gives up a morning without asking.
11. Every morning that's dealt can be won: pressing the head porter's keys, and then waiting for the gong, is spotless, with no swap and no complaint.
12. The same shift and number always give the same morning, however the player reaches it.

## Other rules
SPEC.md and README.md give the rest.

**The morning**
- Every third early riser usually starts with a plausible pair that isn't theirs.
- Guests who look out at the same time do so in the order of their rooms, and see what the move that ends then has left on the mat. So a pair that's put down on the gong counts.
- The gong cuts a flight of stairs short.
- In the head porter's round, every pair is home before the gong, so the clock can be seen after each line.

**The corridors**
- After a step, a flight of stairs or a trade, or when a guest wears the chosen pair away, the player looks at a carried pair that isn't chalked, if there is one, or else at the mat. A pair that's just been picked up comes first. Nothing else but Tab changes the choice.
- A mat is ticked if its pair is chalked for that room, or is unchalked, was put there by the player and has the guest's size. The tick goes if the guest rejects the pair. "Up next" leaves out ticked mats.
- If more guests look out at once than "Overheard" has rows, as they can on the rush shift, its last row has the rest in brief.

**The other screens**
- The instructions, the whole book, the key and the head porter's round each open at the top, and close with their own key, Enter, Escape or Space. The round opens only from the manager's list.
- The key words each clue as the guest book does, and each style, wear or mud as a pair does.
- The instructions mention the missing remarks on the rush shift alone.
- The instructions, the corridors and the manager's list show the shift and the whole number.
- After a morning that wasn't spotless, the list gives neither porter's time, and points to `p`.
- `s` works on the instructions and in the corridors, and stays on that screen. Both mention `s` only while it works.

**Starting and stopping**
- A `--shift` that isn't one of the three ends with status 2 and a message that names them.
- Nothing is saved. After the last number, 4294967295, the next morning is 0.
- `q` quits at once before the first move and after the gong. In between it closes any page and asks: `y` quits with status 0, and `n` or Escape doesn't. A question that's shown takes only its answers, and the one about quitting stays through a resize.
- While the terminal is too small, only `q` and the answers to its question work. A page or a question that was open comes back when the terminal is enlarged, even after `q` and `n`.
