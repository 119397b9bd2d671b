# Reviews

## 2027-01-07, at dcf3b95
No bug found.

### For the owner to decide
- **Should a rush morning be winnable by someone who doesn't know the owners in advance?** README.md says that every morning can be spotless, but the head porter knows every owner, while a player has to walk to a pair to see its mud and wear. Only usual mornings are tested without that knowledge. I ran the same scripted porter (src/balance.tests) on numbers 0 to 199, with each foresight from 1 to 40 minutes. He won all 200 quiet mornings and all 200 usual ones, but only 59 rush ones, and lost rush 0, 2, 3, 4 and 5. He's a simple player, so this doesn't show that those can't be won. But nothing shows that they can at a first try, and a player may need `r` or `p`.

### What I tried
- Played 360 whole mornings in the built program, on a terminal: 40 numbers on each shift, including 0, 7 and 4294967295, at 24 to 40 rows. Each was played with the head porter's keys as read off the screen, with some of them and then random keys, and with random keys alone. After every key, a separate model of the rules was compared with the clock, the complaints, the doors, the mats, the pairs within reach, the open page and what was overheard, and at the end with the whole list. All agreed, and his keys were always spotless and "level".
- On those 120 deals, worked out all forty owners from the book, the key and the shoes as shown. There was always exactly one answer, and the missing remarks were just those of rush guests with a train.
- Dealt 10,000 more mornings on each shift, with numbers from 50,000 to 4294967295, and played the head porter's round for each. All were spotless, and none crashed or hung.
- Opened pages and questions twice, rubbed chalk out, went round the shifts with `s`, replayed with `r`, pressed `n` on the last number, and ran 200 mornings in a row (3 seconds, 4 MB).
- Sent pasted text, capitals, control keys, bytes that aren't UTF-8, and Escape with another key right behind it. Resized from 1 by 1 to 1000 by 500, with `q` and `n` at each size. The morning always came back as it was.
- Tried Ctrl-C, three signals, a closed terminal, no terminal, `NO_COLOR`, and bad values of `--seed` and `--shift`.

## 2027-01-07, second review, at 0b3baf2
No bug found.

### For the owner to decide
- **The question above about rush mornings still stands, but far more than 59 of 200 can be won at a first try.** I wrote a stronger porter who learns a pair's owner only by standing at its mat, or by ruling out the others, and who plans again whenever he learns one. With one try each at rush 0 to 199, his keys were spotless on 176 in the built program, including 2, 3, 4 and 5. He lost the other 24, of which the first are 0, 10, 13, 20 and 30. He plans far more than a person could, but not perfectly, so I still can't say whether those need luck.

### What I tried
I looked where the first review didn't, and ran the built program in tmux.
- On those 176 wins, checked both porters' times and the comparison: 71 were quicker, 103 slower and 2 level. Waiting and walking afterward didn't change them.
- Put the last pair down a minute before the gong, on it and too late, and began a flight up at 6:59:45. A pair that's put down on the gong counts.
- Scrolled the book, the key, the list and the round to their ends, and reopened them. Also scrolled the book after Tab and Shift-Tab, and resized it. The next morning's list and round start at the top.
- Sent 30 runs of about 120 keys, with pages, scrolling, questions, `s`, `r` and `n`, once a key at a time and once in a single burst. Both ended on the same screen, in the same colors.
- Pressed Ctrl-Z, which is easy to hit beside `z`, in the corridors, at the question about quitting and on a small terminal. Then tried `fg`, `bg`, resizing while stopped, and `kill`. The morning came back as it was, and the terminal was put back.
- Started it in the background, with its input or output redirected, piped into itself, with four odd values of `TERM`, in the C locale, and on a terminal that gives its size as 0 by 0. It either played or said that it can't use the terminal.
- Filled the top line at 80 columns, with a ten-digit number and over 100 complaints. Nothing was cut off.
- Checked README.md's figures on rush 0 to 49,999. 65% needed a guess as first dealt, and the head porter lost one in 45 of the rest, which is close to what it says.
