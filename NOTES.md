# Notes

## Open questions
- **Is anything kept between runs?** The spec doesn't say. Preferences and drills are kept only if the trainee names a folder.
- **What makes a route suit her?** The advice goes for the finish whenever the darts in hand allow one, as if an opponent were waiting on a double. Within that, it takes the fewest turns on average at her accuracy.
- **Should a bust on purpose, or passing up a finish, ever be "as good"?** It can be, since the review judges it by its turns, like any other choice. At accuracy 2, with the last dart on 6 in a turn that began on 26, the advice is D3, but 59 of the 62 targets pass, and 53 of those bust. Such a dart also counts toward ending a drill. The alternative is a verdict of its own, which wouldn't count.
- **What if the turn ends without a finish?** She plays on with three new darts, since a bust "restores the score".
- **Should "turns on average" count what her favorite costs on later darts?** It doesn't. It supposes the best targets after this dart, as the verdicts do, so following the advice can take about 0.1 turns more than the review says. So a first dart that's "as good" can really cost up to 0.15 turns, and about 1 in 200,000 is called costly though it costs nothing. Counting that would add up to half a second to the start of a round. The chance of finishing in this turn does follow the advice.
- **May a hint say what a route leaves, given rule 7?** It does, as in "20, leaving 32", but only if she asks, and it's gone once the dart is thrown. The review also shows the sum for a dart whose count she gave up on. The alternative is a hint that names only the targets.

## Rules that must always hold
1. I check out exactly when a double or the bull takes me to zero, whichever route I chose.
2. Going below zero, leaving one or reaching zero without a double puts me back on the score that my turn began with. Any other dart takes off just what it scored.
3. A right count is never marked wrong, a wrong one is never marked right, and neither changes my real score.
4. If my score can be finished with the darts in my hand, the advised route finishes it with them.
5. My darts land as often as my accuracy says, and the advice uses the same odds.
6. A score that made me hesitate stays in my drills until I've played it quickly and correctly.
7. The screen never gives away what remains before I've typed it.

## Other rules
- The bull (50) is a double. The outer bull (25) isn't.
- Practice deals five different scores that three darts can finish, so never 159, 162, 163, 165, 166, 168 or 169.
- After a bust, typing the restored score is as right as `b`. Typing 1, 0 or a negative number is wrong.
- A wrong count is corrected on the screen, and isn't asked again.
- A target may also be written as `s7`, `16d`, `50`, `bull`, `db` or `sb`. A count is `b`, `bust`, or a number of up to three digits.
- Anything else is refused whole, and costs no dart and no miscount, but the clock keeps running. It doesn't run between scores.
- A dart is aimed at the middle of its bed, and for a single, of the larger part. Darts never bounce out.
- Targets within 0.06 turns of the best are equally good, and among those the advice is the best that leads to the favorite double, if any does. A choice that costs at most that much more than the advice is "as good".
- The advice never busts on purpose, or passes up a finish.
- A hint counts as a hesitation, and a miscount is drilled too. Leaving a question by Tab, Esc or quitting is a hesitation if its time had run out or she had asked for a hint, and otherwise isn't. The review lists only the darts that were thrown.
- A drill is a score with a number of darts in hand, and is played to the end of that turn. A round has up to ten, those that have waited longest, in a random order.
- A drill ends after two quick, well chosen and rightly counted darts at it, in practice or in a drill. A stumble starts it again, and a quick but costly choice counts neither way.
- The program won't start on a folder that another copy is using, or whose progress.json is damaged. It leaves that file alone.
