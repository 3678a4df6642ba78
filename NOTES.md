# Notes

## Rules that must always hold
1. Playing the solution that I'm given always reaches my goal.
2. A cell's terrain never changes once it's fixed: not by a move, an undo or the final fill.
3. Until the fill, a cell stays undecided unless a move needs it.
4. If a solution is called shortest, no shorter one exists.
5. I'm never given a puzzle that was found to be easier than I asked for.
6. The same seed, rules, goal and options give me the same puzzle.
7. My goal isn't met at the start, or before the solution's last step.
8. Unless I set `keep_unproved`, no puzzle that I'm given can be solved in fewer than `min_moves`.
9. The search gives up only once it holds as many boards as I allowed.

## Other rules
- If the search runs out of room with a bound under `min_moves`, the candidate is discarded as `unproved`, unless `keep_unproved` is set. With a bound of `min_moves` or more, it's kept. `only_shortest` discards both kinds, whatever `keep_unproved` says.
- `NoPuzzle`'s text says that raising `max_boards` may help just when `unproved` isn't 0.
- A shortcut spoils a puzzle only if it's under `min_moves`. Otherwise it becomes the solution.
- Games in which most pieces are incidental needn't grow well.
- A cell that was fixed for a move stays fixed even if the final solution takes another route, so a puzzle may have floor that its solution doesn't use.
- A move doesn't need a cell that it never changes, and that may be any of the rules' terrain, including `other_terrain`.
- A square that accepts any terrain, but may take a piece, needs its cell, so that backward play can put a piece there. The cell is fixed as any terrain that suits the move, even one that can't hold the piece.
- If growth never reaches `max_moves`, the candidate is the longest line that it had, on the board as it was then.
- Growth measures distance from the winning positions that it knows of. When it comes to another, it measures again, but at most 100 times for each move that it fixes cells for.
- Every step counts as one move, whether it's a walk, a push or a slide of any length.
- When cells have to be fixed, each name of a move gets the same chance. So give the variants of one move, such as a slide's lengths, one name.
- Rotating a patch moves its squares, and doesn't change its cells. Patches are never mirrored.
- A patch is refused if it changes nothing, or if no square of its "before" picture has to hold a piece.
