# Notes

## Rules that must always hold
1. Playing the solution that I'm given reaches my goal with its last step, and no sooner.
2. A solution never comes back to a board that it has been on.
3. A cell's terrain never changes once it's fixed: not by a move, an undo or the final fill.
4. Until the fill, a cell stays undecided unless a move needs it.
5. If a solution is called shortest, none costs less.
6. I'm never given a puzzle that was found to be easier than I asked for. Unless I set `keep_unproved`, none that I'm given can be solved for less than `min_moves`.
7. Every puzzle starts with at least `min_away` empty homes.
8. The same seed, rules, goal and options give me the same puzzle and report, or the same failure. That holds from one version to the next too, outside the cases that the README lists under "Saved seeds".
9. The search gives up only once it holds as many boards as I allowed.
10. The options and the board's size limit a call's time and memory, however many boards free moves reach.
11. Filling pockets changes no cell that's outside a pocket.
12. In a goal that I draw, an incidental piece standing on a bare cell never spoils a win.

## Other rules
- Rotating a patch moves its squares, and doesn't change its cells. Patches are never mirrored.
- A patch is refused if it changes nothing, or if no square of its "before" picture has to hold a piece.
- `other_terrain` counts among the terrain that could block a move. A cell that a move needs is fixed as any terrain that suits the move, even one that can't hold a piece that the move may take there.
- At each distance, free moves add at most 10 times `breadth` positions to backward play. It also keeps up to `max_moves` times `breadth` winning positions. Either limit is one for each cell if that's more.
- Growth measures distance in cost, from the winning positions that it knows of. When it comes to another, it measures again, but at most 100 times for each move that it fixes cells for.
- When cells have to be fixed, each name of a move gets the same chance, so the variants of one move, such as a slide's lengths, should share a name. But while growth is heading for a home, it fixes the nearest cells, whatever the move's name:
  - Until a position has `min_away` empty homes, those are the nearest to a filled home. It gives a home up after more than 20 rounds in a row come no nearer to emptying it.
  - Otherwise, for a far keeper, they're the nearest to a step that could fill a home. That's measured from side to side, round the goal's obstacles and homes.
- A candidate is the costliest line that growth had with enough empty homes, on the board as it was then. Growth stops 10 rounds after that line has all that I asked for, and has no room under `max_moves` for the dearest move. So with mixed costs, a puzzle may stop short of `max_moves` on a board that has room.
- If a move can leave fewer pieces than it found, each attempt grows up to 20 lines without using up a piece, and works such moves into the first that has all that I asked for. If none has, it grows one with every move, and that line is the candidate. A move that only merges pieces is grown like any other. That's one that leaves a piece which no move that uses up pieces can change, such as a filled hole.
- A puzzle with keys and doors may start with a keeper who already has a key.
- `NoPuzzle`'s text says that raising `max_boards` may help just when `unproved` isn't 0, and that lowering `min_away` may help just when `at_home` isn't 0.
