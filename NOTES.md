# Notes

## Open questions
None.

## Rules that must always hold
1. I check out exactly when a double or the bull takes me to zero, whichever route I chose.
2. Going below zero, leaving one or reaching zero without a double puts me back on the score that my turn began with. Any other dart takes off just what it scored.
3. A right count is never marked wrong, a wrong one is never marked right, and neither changes my real score.
4. If my score can be finished with the darts in my hand, the advised route finishes it with them.
5. My darts land as often as my accuracy says, and the advice uses the same odds.
6. A score that made me hesitate stays in my drills until I've played it quickly and correctly.
7. The screen never gives away what remains before I've typed it, with two exceptions: a hint that I ask for may say what its route leaves, and the review may show a sum that I gave up on.
8. A target that would bust is never called good, and never brings a drill nearer its end.
9. Every score that I hesitated over in a round is in its review with its advice, whether I threw or not.
10. My dart is never aimed at the tail end of what I typed at a prompt. Keys after a Space that confirms or moves on belong to the next prompt.
11. The opponent plays by the same rules as I do, we take turns, and whoever checks out first wins.
12. The opponent's darts never change my score, and are never among my review's rows or my drills.
13. A pressure dart's advised target has at least 95% of the chance of any target that keeps a finish.
14. Totals and averages come from where the darts really landed, whatever I typed.
15. The opponent's darts never count in my figures, nor mine in its.
16. On 60 or less, I'm never advised anything but a numbered single or the checkout, except for a pressure dart.
17. Between scores, or while the opponent's turn is shown, a target that I begin to type never has just its tail end thrown.
18. Both kinds of Backspace do the same, whether the key sends 0x7f or Ctrl-H.

## Other rules
- The bull (50) is a double. The outer bull (25) isn't.
- Practice deals five different scores that three darts can finish, so never 159, 162, 163, 165, 166, 168 or 169.
- In practice, a turn that ends without a finish is followed by another, with three new darts.
- After a bust, typing the restored score is as right as `b`. Typing 1, 0 or a negative number is wrong.
- A wrong count is corrected on the screen, and isn't asked again.
- A target may also be written as `s7`, `16d`, `50`, `bull`, `db` or `sb`. A count is `b`, `bust`, or a number of up to three digits.
- Anything else is refused whole, and costs no dart and no miscount, but the clock keeps running. It doesn't run between scores, or while the opponent's turn is shown.
- The clock runs on while the program is suspended, since she has seen the question.
- At an empty prompt, Enter and Space only clear a refusal. Between scores, and after the opponent's turn, either moves on, but Space no longer does once she has typed a letter or a digit there, in any alphabet. Backspace doesn't undo that. The screen that ends a round or a match is like the others.
- Enter drops all that she typed on such a screen, and so does Tab between scores. The next prompt is empty, and its clock starts then.
- A dart is aimed at the middle of its bed, and for a single, of the larger part. Darts never bounce out.
- Except for a pressure dart, targets within 0.06 turns of the best are equally good, and among those the advice is the best that leads to the favorite double, if any does. A choice that costs at most that much more than the advice is "as good", unless it would bust.
- The advised target never busts when it's hit. The advice is a finish whenever the darts in hand allow one, under pressure too. Within that and rule 16, it takes the fewest turns on average at her accuracy, except for a pressure dart.
- Rule 16 goes for every dart of a route, for what to do after a stray, and for the opponent. She may still aim anywhere, and is judged by her turns, so a treble that saves turns is "as good".
- A choice that passes up a finish is judged by its turns, since players do set up a better double. For a pressure dart, it's judged by its chance. One that does better than the advice is only "as good".
- "Turns on average" and the verdicts in turns suppose the best targets that keep to rule 16 after this dart, whatever her favorite would cost on them.
- A hint counts as a hesitation, and a miscount is drilled too. Leaving a question by Tab, Esc or quitting is a hesitation if its time had run out or she had asked for a hint, and otherwise isn't.
- The review opens on the first row that isn't a quick, well chosen and rightly counted dart. A round or a match with no rows ends at the menu, even if she has lost the match.
- In the review, `d` starts a drill at once, whatever she meant to type after it.
- A match is one leg, from 101, 301 or 501. She throws first in a run's first match, and then they alternate, whether or not a match was finished. Tab does nothing in it.
- Esc once a match is decided gives "Won" or "Lost", if it has any rows, even before she has counted her winning dart.
- In a match, a line has the beds that she has hit in her turn and their total, as in "T20 20: 80" or "20 T20: bust". There's none before a turn's first dart, and it stays through the opponent's turn or her win. The opponent's beds get their total in the same way.
- A match and its review show both three-dart averages: the points taken off in this match, times three, divided by the darts thrown. A miss is a dart. A turn that busts takes off nothing, and only the darts thrown in it count.
- An average has one decimal, with a half rounded up, and is "-" before that player's first dart. Each match starts afresh, and none of this is saved. Practice and drills have no line for the turn and no averages.
- Her dart joins the line and her average only once she has counted it, since either could give away a bust or a checkout (rule 7). One that she leaves uncounted by Esc is in the review's average.
- The opponent throws once she has counted the last dart of her turn. It has the odds of its own accuracy, aims by the ordinary advice for that with D20 as its favorite, and never feels pressure.
- Her whole turn is under pressure when the opponent, following its advice, has at least a 40% chance of checking out in its next turn. A pressure dart is one in such a turn, at a score that the darts in her hand can finish.
- For a pressure dart, a target's chance is that of finishing in this turn, following the pressure advice after it. Of the targets that keep a finish, those with at least 95% of the best chance are equally good, and the advice is the likeliest of those that leads to the favorite, or else the likeliest.
- Another choice for a pressure dart is "as good" if it has at least 95% of the advice's chance, unless it would bust. Otherwise it's costly, and its verdict gives both chances, hers first, or says "less likely" where they would read alike.
- The review marks a pressure dart's row, with or without a throw, and leaves out its average turns. Its routes, strays and chances follow the pressure advice, as hints do.
- A drill is a score with a number of darts in hand, and is played to the end of that turn. A round has up to ten, those that have waited longest, in a random order.
- A stumble on a pressure dart starts a pressure drill, which is played under pressure, with no opponent. It's separate from the ordinary drill of the same score and darts, and neither counts toward the other. A round may have both kinds.
- A drill ends after two quick, well chosen and rightly counted darts at it, in practice, a match or a drill. A stumble starts it again, and a quick choice that's costly or would bust counts neither way.
- Preferences and drills are kept between runs only in a folder that she names.
- The program won't start on a folder that another copy is using, or whose progress.json is damaged. It leaves that file alone.
