# Notes

## Open questions
None.

## Rules that must always hold
1. I check out exactly when a double or the bull (50, and not 25) takes me to zero, whichever route I chose.
2. Going below zero, leaving one or reaching zero without a double puts me back on the score that my turn began with. Any other dart takes off just what it scored.
3. A right count is never marked wrong, and a wrong one is never marked right. My score, the totals and the averages come from where the darts really landed, whatever I typed.
4. My darts land as often as my accuracy says, and the advice uses the same odds.
5. If my score can be finished with the darts in my hand, the advised route finishes it with them.
6. On 60 or less, I'm never advised anything but a numbered single or the checkout, except for a pressure dart.
7. A pressure dart's advised target has at least 95% of the chance of any target that keeps a finish.
8. A target that would bust is never called good, and never brings a drill nearer its end.
9. Every score that I hesitated over, whether I threw or not, is in that round's review with its advice, and stays in my drills until I've played it quickly and correctly.
10. The screen never gives away what remains before I've typed it, with two exceptions: a hint that I ask for may say what its route leaves, and the review may show a sum that I gave up on.
11. My dart is never aimed at just the tail end of what I typed, whether I began at a prompt, between scores or while the opponent's turn was shown. Keys after a Space that confirms or moves on belong to the next prompt.
12. Both kinds of Backspace do the same, whether the key sends 0x7f or Ctrl-H.
13. The opponent plays by the same rules as I do, we take turns, and whoever checks out first wins.
14. The opponent's darts never count in my score, my figures, my review's rows or my drills, and mine never count in its figures.

## Other rules

### Answers and the clock
- A target may also be written as `s7`, `16d`, `50`, `bull`, `db` or `sb`. A count is `b`, `bust`, or a number of up to three digits. Anything else is refused whole, and costs no dart and no miscount.
- After a bust, typing the restored score is as right as `b`. Typing 1, 0 or a negative number is wrong.
- At an empty prompt, Enter and Space only clear a refusal.
- A letter or a digit of any alphabet keeps Space from moving on, even on the screen that ends a round or a match, and Backspace doesn't undo that. Tab between scores drops what she typed, as Enter does.
- The clock runs on after a refusal, and while the program is suspended, since she has seen the question. It doesn't run between scores.
- Leaving either question by Tab, Esc or quitting is a hesitation if its time had run out or she had asked for a hint, and otherwise isn't.

### Darts and the review
- A dart is aimed at the middle of its bed, and for a single, of the larger part. Darts never bounce out.
- A choice that passes up a finish is judged like any other, since players do set up a better double. One that does better than the advice is only "as good".
- The review leaves out a pressure dart's average turns. Its routes, strays and chances follow the pressure advice, as hints do.
- The review opens on the first row that isn't a quick, well chosen and rightly counted dart. A round or a match with no rows ends at the menu, even if she has lost the match.
- In the review, `d` starts a drill at once, whatever she meant to type after it.

### Matches
- The first throw alternates even after a match that wasn't finished.
- A dart that she leaves uncounted by Esc is in the review's average, and wins the match if it checked out.
- There's no line for her turn before its first dart. The line stays through the opponent's turn or her win.
- An average is "-" before that player's first dart. A turn that busts adds only the darts that were thrown in it.
- Lines and averages aren't saved, and practice and drills have neither.

### The folder
- The program won't start on a folder that another copy is using, or whose progress.json is damaged. It leaves that file alone.
