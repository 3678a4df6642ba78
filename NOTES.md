# Notes

## Open questions
- If the search runs out of room before it knows whether a puzzle is too easy, should the puzzle be kept? The spec only discards those *found* to be too easy, so it's kept, and its verdict gives the bound that was proved. `only_shortest` discards it instead. Keeping it can mislead: on a 4 by 4 board of sliding tiles with one tile to bring home, asking for 30 to 40 moves gives 40-move solutions to puzzles that take 16 to 20. Should a bound under `min_moves` discard it by default? That would also discard large puzzles that are hard, but too large to prove so.
- Does a steady supply have to cover games in which most pieces are incidental? Here it doesn't. A keeper that has to reach an exit past three loose crates, on a 6 by 6 board, gave no puzzle of 15 moves in 100 attempts, which took about a minute. Growth would have to search forward as it goes, which would change every seed's puzzle.
- Does a shortcut spoil a puzzle? Here it only does if it's shorter than `min_moves`. Otherwise it becomes the solution.
- Does a move need a cell if it would accept any terrain there, but takes a piece if it finds one, as a hop that may capture does? Here it does, so that backward play can put a piece there. The cell is fixed as any terrain that suits the move, even one that can't hold the piece.

## Rules that must always hold
1. Playing the solution that I'm given always reaches my goal.
2. A cell's terrain never changes once it's fixed: not by a move, an undo or the final fill.
3. Until the fill, a cell stays undecided unless a move needs it.
4. If a solution is called shortest, no shorter one exists.
5. I'm never given a puzzle that was found to be easier than I asked for.
6. The same seed, rules, goal and options give me the same puzzle.
7. My goal isn't met at the start, or before the solution's last step.

## Other rules
- A cell that was fixed for a move stays fixed even if the final solution takes another route, so a puzzle may have floor that its solution doesn't use.
- A move doesn't need a cell that it never changes, and that may be any of the rules' terrain, including `other_terrain`.
- If growth never reaches `max_moves`, the candidate is the longest line that it had, on the board as it was then.
- Growth measures distance from the winning positions that it knows of. When it comes to another, it measures again, but at most 100 times for each move that it fixes cells for.
- Every step counts as one move, whether it's a walk, a push or a slide of any length.
- When cells have to be fixed, each name of a move gets the same chance. So give the variants of one move, such as a slide's lengths, one name.
- Rotating a patch moves its squares, and doesn't change its cells. Patches are never mirrored.
- A patch is refused if it changes nothing, or if no square of its "before" picture has to hold a piece.
