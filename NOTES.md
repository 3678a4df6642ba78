# Notes

## Rules that must always hold
1. Playing the solution that I'm given always reaches my goal.
2. A cell's terrain never changes once it's fixed: not by a move, an undo or the final fill.
3. Until the fill, a cell stays undecided unless a move needs it.
4. If a solution is called shortest, none costs less.
5. I'm never given a puzzle that was found to be easier than I asked for.
6. The same seed, rules, goal and options give me the same puzzle.
7. My goal isn't met at the start, or before the solution's last step.
8. Unless I set `keep_unproved`, no puzzle that I'm given can be solved for less than `min_moves`.
9. The search gives up only once it holds as many boards as I allowed.
10. Every puzzle starts with at least `min_away` empty homes.
11. Outside the cases that the README lists under "Saved seeds", I get exactly the puzzle and report, or the failure, that I got from earlier versions.
12. A solution never comes back to a board that it has been on.
13. The options and the board's size limit a call's time and memory, however many boards free moves reach.
14. Filling pockets changes no cell that's outside a pocket.
15. In a goal that I draw, an incidental piece standing on a bare cell never spoils a win.

## Other rules
- If the search runs out of room with a bound under `min_moves`, the candidate is discarded as `unproved`, unless `keep_unproved` is set. With a bound of `min_moves` or more, it's kept. `only_shortest` discards both kinds, whatever `keep_unproved` says.
- `NoPuzzle`'s text says that raising `max_boards` may help just when `unproved` isn't 0.
- `NoPuzzle`'s text says that lowering `min_away` may help just when `at_home` isn't 0.
- A shortcut is a solution that costs less, even if it has more steps. It spoils a puzzle only if it's under `min_moves`. Otherwise it becomes the solution.
- Games in which most pieces are incidental needn't grow well.
- A cell that was fixed for a move stays fixed even if the final solution takes another route, so a puzzle may have floor that its solution doesn't use.
- A move doesn't need a cell that it never changes, and that may be any of the rules' terrain, including `other_terrain`.
- A square that accepts any terrain, but may take a piece, needs its cell, so that backward play can put a piece there. The cell is fixed as any terrain that suits the move, even one that can't hold the piece.
- If growth never reaches `max_moves`, the candidate is the costliest line that it had with enough empty homes, on the board as it was then.
- Growth stops 10 rounds after its line has all that I asked for, and has no room under `max_moves` for the dearest move. So with mixed costs, a puzzle may stop short of `max_moves` on a board that has room.
- At each distance, free moves add at most 10 times `breadth` positions to backward play, or one for each cell if that's more.
- Until a position has `min_away` empty homes, growth fixes the cells nearest to a filled home, whatever the move's name. It gives a home up after more than 20 rounds in a row come no nearer to emptying it.
- If no incidental piece is within five cells of a home, and `min_away` is 0, growth first fixes the cells that are nearest to a step that could fill a home, whatever the move's name. It measures that from side to side, round the goal's obstacles and homes.
- If a move can leave fewer pieces than it found, each attempt grows up to 20 lines without using up a piece, and works such moves into the first that has all that I asked for. If none has, it grows one with every move, and that line decides whether the candidate is `stuck` or `at_home`.
- A move that only merges pieces is grown like any other. That's one that leaves a piece which no move that uses up pieces can change, such as a filled hole.
- A puzzle with keys and doors may start with a keeper who already has a key.
- Growth measures distance in cost, from the winning positions that it knows of. When it comes to another, it measures again, but at most 100 times for each move that it fixes cells for.
- A step costs what its move does, from 0 to 1,000, and 1 by default. `min_moves`, `max_moves`, `at_least(n)` and `moves_saved` count cost.
- A start that free moves alone can win is too easy. Boards that they reach count toward `max_boards`.
- A home is a point that a win depends on, and that has a piece on the solved board. It's empty if the start has none of the cells that the goal accepts there.
- A candidate is `stuck` if backward play never reached a cost within the limits, and `at_home` if it did, but never with enough empty homes. If `min_away` is more than the number of homes, every attempt is `at_home`, and none is made.
- When cells have to be fixed, each name of a move gets the same chance, unless growth is heading for a home. So give the variants of one move, such as a slide's lengths, one name.
- Rotating a patch moves its squares, and doesn't change its cells. Patches are never mirrored.
- A patch is refused if it changes nothing, or if no square of its "before" picture has to hold a piece.
- A pocket is a group of bare floor cells, of any size and joined by their sides, with only bare obstacles or the board's edge beside it on the start. With `fill_pockets`, each of its cells that was left for the fill becomes an obstacle, at any `obstacle_percent`. Floor that the goal drew, or that a move needed, stays.
- Filling pockets draws no chances, and comes before the search, so the report is about the board that I get. A Sokoban seed keeps its solution, cost and report. If a move can reach past an obstacle or round a corner, they may change, and so may the candidate that's kept.
