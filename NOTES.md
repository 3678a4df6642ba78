# Notes

## Open questions
- If the search runs out of room before it knows whether a puzzle is too easy, should the puzzle be kept? The spec only discards those *found* to be too easy, so it's kept, and its verdict gives the bound that was proved. `only_shortest` discards it instead.
- Does a shortcut spoil a puzzle? Here it only does if it's shorter than `min_moves`. Otherwise it becomes the solution.

## Rules that must always hold
1. Playing the solution that I'm given always reaches my goal.
2. A cell's terrain never changes once it's fixed: not by a move, an undo or the final fill.
3. Until the fill, a cell stays undecided unless a move needs it.
4. If a solution is called shortest, no shorter one exists.
5. I'm never given a puzzle that was found to be easier than I asked for.
6. The same seed, rules, goal and options give me the same puzzle.
