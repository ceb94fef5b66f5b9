# Notes

## Open questions
- **Is anything kept between runs?** The spec doesn't say. Preferences and drills are kept only if the trainee names a folder.
- **What makes a route suit her?** The advice goes for the finish whenever the darts in hand allow one, as if an opponent were waiting on a double. Within that, it takes the fewest turns on average at her accuracy.
- **What if the turn ends without a finish?** She plays on with three new darts, since a bust "restores the score".

## Rules that must always hold
1. I check out exactly when a double or the bull takes me to zero, whichever route I chose.
2. Going below zero, leaving one or reaching zero without a double puts me back on the score that my turn began with. Any other dart takes off just what it scored.
3. A right count is never marked wrong, a wrong one is never marked right, and neither changes my real score.
4. If my score can be finished with the darts in my hand, the advised route finishes it with them.
5. My darts land as often as my accuracy says, and the advice uses the same odds.
6. A score that made me hesitate stays in my drills until I've played it quickly and correctly.
7. The screen never gives away what remains before I've typed it.
