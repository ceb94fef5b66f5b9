# Reviews

## 2027-01-08, at bff415d
One small bug. I found nothing wrong in the scores, totals, averages, advice, drills or saving.

### Bug
**Backspace does nothing on a terminal where that key sends Ctrl-H.**
- Input: use `TERM=vt220` and `stty erase ^H`. On 28, hit 20, and type `9`, Backspace (byte 0x08), `8` and Enter. At the next target, type `1`, Backspace, `2` and Enter.
- Right answer: "Right.", and then a dart aimed at 2, as on a terminal whose Backspace sends 0x7f. The key that she pressed is her terminal's erase key.
- What it did: "Not 98.", which is a miscount, and then "You aimed at 12." The prompt does show that nothing was erased, and most terminals send 0x7f.

### For the owner to decide
Each of these follows README.md and NOTES.md, and I saw each in the built program.
1. **A lost match may have no review.** From 101, the opponent throws first and hits T18 7 D20. The screen says that it wins, but Esc then opens the menu, with no "Lost". NOTES.md says both that Esc in a decided match gives "Won" or "Lost", and that a match with no rows ends at the menu.
2. **Always going for the finish can cost a beginner a turn.** At accuracy 1, with the last dart on 6 in a turn from 26, the advice is D3, at 9.41 turns. Her single 2 takes 8.45, and is only called "as good".
3. **The pressure advice can overlook the likeliest target.** At accuracy 8 with D16, 75 with two darts is T13 D18, which finishes 8.6% of the time. Aiming at the bull finishes 9.8% of the time, by way of the 25, but isn't considered, since the bull itself leaves no finish.
4. **A target typed too early can lose its letter.** While the opponent's turn is shown, `t 20` and Enter throws at the single 20. In a review with drills waiting, `d16` and Enter starts a drill and throws at the single 16, and the review can't be opened again.

### What I tried
- 120 whole matches in the built program, at every accuracy and from each starting score, with hints, wild targets and wrong counts. A separate scoreboard agreed on her 1,470 darts, the opponent's turns, the lines, both averages, the results, the review's rows and the saved drills. Nothing was cut off at 80 by 24.
- Esc before counting a winning dart, a slow count that's given up, and a long look at the opponent's turn.
- Odd spellings, wide and combining characters, a broken byte, 3,000 keys at one prompt, the mouse, and screens up to 500 by 150. A paste is ignored.
- 1,500 saved drills with both players at accuracy 1, where a 501 match starts in 0.6 s.
- A progress.json that's empty, cut short, another program's or a link out of the folder, and a second copy by way of a link. Each is refused. A folder that's removed during play gives "Not saved". A file that's replaced during play is overwritten at the next save. An open hesitation is saved after SIGHUP, SIGINT, SIGQUIT or a closed terminal.
- What the favorite adds to the average turns above 170, which the tests leave out. For whole turns from every score up to 501, at every accuracy with D16, D19 and the bull, it's under 0.10.

## 2027-01-08, at b948b09
A second look, where the first didn't go. I found no new bug. The code hasn't changed, so the Backspace bug and the four questions above are still open.

### For the owner to decide
I saw both in the built program.
1. **A beginner is sometimes advised a target because it's likelier to bust.** At accuracy 1 with D16, she has the last dart on 9 in a turn from 32. The advice is "T1, leaving 6", and the usual 1, leaving 8, is costly at "+0.20 turns", so it doesn't count toward ending a drill. T1 busts 48% of the time, against 38%, and a bust puts her back on 32. In a turn from 120, the advice is 1. Likewise on 5, the 1 gets "+0.42 turns" against T1. The like happens on 11, 17 and 19, and less often up to accuracy 5. The figures are right, and T1 doesn't bust when it's hit, which is all that README.md promises. But NOTES.md says that the advice never busts on purpose, and the review doesn't say why T1 is better.
2. **The clock runs while the program is suspended.** At a target, press Ctrl-Z, wait six seconds, type `fg` and answer at once. The review shows "6.6s!", and the score joins her drills.

### What I tried
- The review's figures, against a separate model that integrates the scatter over the board. On 2,000 positions up to 501, at every accuracy and seven favorites, the average turns agreed within 0.05, and the strays and pressure chances within a percentage point. By that model, no ordinary advice was more than 0.06 turns from the best.
- The advice on every score up to 240, at every accuracy and favorite, searched for odd routes. Scores up to 60 were also tried with other starts of the turn, which is how I found the first question.
- 120 runs of practice and drills, with hints, miscounts, Tab and pressure, each starting from the last one's folder. A separate list, given the review's verdicts, agreed on the rows for 1,213 darts, the drills in each round, and the saved drills and their order.
- The picture of 496 darts at 80 by 24. Each has its X and a lit bed, or none for a miss, and those in a numbered bed are in the right sector.
- Answers just inside and outside the time limit, and how long keys take at accuracies 1, 4, 7 and 10, which was 0.05 s or less.
- Closing the terminal, or `kill`, while the program is suspended with an unsaved miscount. The drill is saved.
- A review of 600 darts, and 1,200 random inputs among resizes from 0 by 0 to 200 by 60, with no crash. Below 80 by 24 the hint or the prompt may be cut off. So is the menu's list past about 100 drills, with a "…".
- Odd folder names, and no terminal. A hand-edited progress.json with CRLF or a byte-order mark loads. One with an unknown field, a value out of range or its contents twice is refused, and left alone.
- The keypad's Enter works. Delete, Left and Ctrl-U do nothing at a prompt, so `1`, Ctrl-U, `2` shows 12.
