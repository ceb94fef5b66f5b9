# Notes

## Open questions
- **Does rule 10 cover the keys after a Space that moves on to a new prompt?** Today it doesn't, since the owner asked for Space to move on between scores and to confirm a whole answer. So `d 16`, typed before the next score is shown, leaves `16` at its prompt, and a count typed as `3 2` is taken as 3, and leaves `2` at the next target prompt. Nothing is thrown unless she confirms it there.

## Rules that must always hold
1. I check out exactly when a double or the bull takes me to zero, whichever route I chose.
2. Going below zero, leaving one or reaching zero without a double puts me back on the score that my turn began with. Any other dart takes off just what it scored.
3. A right count is never marked wrong, a wrong one is never marked right, and neither changes my real score.
4. If my score can be finished with the darts in my hand, the advised route finishes it with them.
5. My darts land as often as my accuracy says, and the advice uses the same odds.
6. A score that made me hesitate stays in my drills until I've played it quickly and correctly.
7. The screen never gives away what remains before I've typed it, with two exceptions: a hint that I ask for may say what its route leaves, and the review may show a sum that I gave up on.
8. A target that would bust is never called good, and never brings a drill nearer its end.
9. Every score that I hesitated over in a round is in its review with its advice, whether I threw or not.
10. My dart is never aimed at the tail end of what I typed.

## Other rules
- The bull (50) is a double. The outer bull (25) isn't.
- Practice deals five different scores that three darts can finish, so never 159, 162, 163, 165, 166, 168 or 169.
- In practice, a turn that ends without a finish is followed by another, with three new darts.
- After a bust, typing the restored score is as right as `b`. Typing 1, 0 or a negative number is wrong.
- A wrong count is corrected on the screen, and isn't asked again.
- A target may also be written as `s7`, `16d`, `50`, `bull`, `db` or `sb`. A count is `b`, `bust`, or a number of up to three digits.
- Anything else is refused whole, and costs no dart and no miscount, but the clock keeps running. It doesn't run between scores.
- At an empty prompt, Enter and Space only clear a refusal. Between scores, either moves on.
- A dart is aimed at the middle of its bed, and for a single, of the larger part. Darts never bounce out.
- Targets within 0.06 turns of the best are equally good, and among those the advice is the best that leads to the favorite double, if any does. A choice that costs at most that much more than the advice is "as good", unless it would bust.
- The advice never busts on purpose, and goes for the finish whenever the darts in hand allow one. Within that, it takes the fewest turns on average at her accuracy.
- A choice that passes up a finish is judged by its turns, since players do set up a better double.
- "Turns on average" and the verdicts suppose the best targets after this dart, whatever her favorite would cost on them.
- A hint counts as a hesitation, and a miscount is drilled too. Leaving a question by Tab, Esc or quitting is a hesitation if its time had run out or she had asked for a hint, and otherwise isn't.
- The review opens on the first row that isn't a quick, well chosen and rightly counted dart. A round with no rows ends at the menu.
- A drill is a score with a number of darts in hand, and is played to the end of that turn. A round has up to ten, those that have waited longest, in a random order.
- A drill ends after two quick, well chosen and rightly counted darts at it, in practice or in a drill. A stumble starts it again, and a quick choice that's costly or would bust counts neither way.
- Preferences and drills are kept between runs only in a folder that she names.
- The program won't start on a folder that another copy is using, or whose progress.json is damaged. It leaves that file alone.
