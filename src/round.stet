// One round of growth: a search backward from the wins, as far as the decided cells allow.

import random { Rng }
import ./draft { Draft, only_adds_terrain }
import ./goal { Goal }
import ./line { Aim, Line }
import ./needs {
  held_up_steps_wait, is_line, is_waiting, solved_board_is_line, undo_extends_line, undo_finds_win,
}
import ./patch { Cell }
import ./rules { Rules, Step, max_cost }
import ./steering { Backlog, Steering }
import ./trail { PathId, Trail, empty_path, keeps_paths }
import ./undos { Repertoire, undo_each }

part proofs/round

// Each recount searches from every win again. A game may have thousands of wins that only turn up
// one at a time, and recounting for them all would take time in proportion to their square.
const max_recounts = 100

// Free moves may reach millions of positions at one distance, so they get this much room for each
// unit of breadth.
const free_room_per_breadth = 10

// `solved` is the goal's arrangement, with the cells that have been fixed so far. `distances` is
// how many different costs a line could have, apart from 0.
pub data Rewinder<C: Cell> {
  rules: read Rules<C>,
  goal: read Goal<C>,
  solved: read Draft<C>,
  aim: Aim,
  distances: Size,
  steering: read Steering,
  repertoire: read Repertoire,
} where distances >= 1

// The best line that a round found, and the steps that undecided cells held up.
pub data Round<C: Cell> { line: Line<C>, backlog: Backlog }

// A backward search may end early, if it comes to a winning draft that it didn't start from.
type Outcome<C: Cell> = finished(Round<C>) | another_win(Draft<C>)

// `distance` is what the path costs.
type Visit<C: Cell> { draft: Draft<C>, path: PathId, distance: Size }

// What one backward search has found so far.
type Progress<C: Cell> {
  seen: Set<Draft<C>>,
  trail: Trail,
  // The positions that paid undos have come to, and that haven't been looked at, by their distance.
  arrivals: Map<Size, List<Visit<C>>>,
  // How many positions free undos have added at the current distance.
  free_count: Int,
  best: Visit<C>,
  backlog: Backlog,
}

// Many drafts may meet the goal, and any of them ends the game. So distance is counted from all
// that are known, and the count starts again when another turns up, within limits. A line that ends
// near a win which it doesn't know of is left for the search for shortcuts to find.
pub fn Rewinder.play_round(self, edit rng: Rng) -> Round<C> {
  proved require only_adds_terrain(@rules, @goal.arrangement, @solved)
  claim never panics
  claim @has_grown(result.line)
  claim @has_backlog(result.backlog)

  // However many wins a game has, a round's work is a fixed number of searches. The prover can't
  // count calls in code that's generic over a trait.
  tested claim Rewinder.rewind.calls.size <= 101

  var wins = Set<Draft<C>>(), recounts = 0
  proof solved_board_is_line(@rules, @goal, @solved)
  @add_wins(edit wins, @solved, edit rng)
  loop {
    decreases max_recounts - recounts

    may_recount = recounts < max_recounts and @has_room(wins)
    match @rewind(wins, may_recount, edit rng) {
      :finished(round) => return round
      :another_win(draft) => @add_wins(edit wins, draft, edit rng)
    }

    recounts += 1
  }
}

// There may be millions of wins, so they only get as much room as the rest of a round. But there's
// always enough for one incidental piece to visit every cell, since it may have to cross the board
// before an undo can leave the goal.
fn Rewinder.has_room(self, wins: Set<Draft<C>>) -> Bool {
  wins.size / @distances < @aim.breadth or wins.size < @solved.cells.size
}

// Adds a winning draft, and those that undos reach from it without leaving the goal, as when only
// the player moves.
fn Rewinder.add_wins(self, edit wins: Set<Draft<C>>, first: Draft<C>, edit rng: Rng) {
  proved require @are_wins(wins), @is_line(first, [])
  claim never panics
  claim @are_wins(wins) and not wins.is_empty()

  var position = wins.size
  wins.add(first)
  while position < wins.size and @has_room(wins) {
    invariant @are_wins(wins)
    decreases max(@distances * @aim.breadth + @solved.cells.size - position, 0)

    win = copy wins.key_at(position)
    var ignored = List<Step>()
    for undone in undo_each(@rules, @repertoire, win, max_cost, edit ignored, edit rng) {
      proof undo_finds_win(@rules, @goal, @solved, undone, win, [])
      if @goal.is_met_by_draft(undone.earlier) { wins.add(undone.earlier) }
    }

    position += 1
  }
}

// Searches backward from the wins, nearest first, without deciding any cell.
fn Rewinder.rewind(self, wins: Set<Draft<C>>, may_recount: Bool, edit rng: Rng) -> Outcome<C> {
  require not wins.is_empty()
  proved require @are_wins(wins)
  claim never panics
  claim match result {
    :finished(round) => @has_grown(round.line)
    :another_win(draft) => @is_line(draft, []) and may_recount
  }

  claim if result is :finished(round) { @has_backlog(round.backlog) }

  var layer = wins.map(draft => Visit { draft, path: empty_path, distance: 0 }), distance: Size = 0
  var progress = Progress<C> {
    seen: wins,
    trail: Trail.new(),
    arrivals: Map(),
    free_count: 0,
    best: layer[0],
    backlog: Backlog.new(),
  }

  loop {
    invariant @is_sound(progress, distance) and @are_lines(layer, progress.trail, distance)
    decreases @aim.max_moves - distance

    progress.free_count = 0
    for visit in layer {
      invariant @is_sound(progress, distance) and @are_lines(layer, progress.trail, distance)

      if @follow(edit progress, visit, may_recount, edit rng) is some(win) {
        return :another_win(win)
      }
    }

    next = progress.arrivals.keys().min() else break
    arrived = progress.arrivals.swap_remove(next) else panic("the distance is one of the keys")
    layer = @choose_layer(arrived, edit progress.seen, edit rng)
    distance = next
  }

  best = progress.best
  solution = progress.trail.steps(best.path).reversed()
  line = Line { start: best.draft, solution, cost: best.distance }
  :finished(Round { line, backlog: take progress.backlog })
}

// Expands a position, and those that free undos lead to. Taking one position at a time means that
// if there isn't room for them all, a piece that moves for free can still cross the board. If it
// may recount, it stops at a new win, and returns that.
fn Rewinder.follow(
  self,
  edit progress: Progress<C>,
  first: Visit<C>,
  may_recount: Bool,
  edit rng: Rng,
) -> Draft<C>? {
  proved require @is_sound(progress, first.distance), @is_visit(first, progress.trail)
  claim never panics
  claim @is_sound(progress, first.distance) and keeps_paths((old progress).trail, progress.trail)
  claim if result is some(win) { @is_line(win, []) and may_recount }

  var queue = Deque<Visit<C>>()
  if @expand(edit progress, first, edit queue, may_recount, edit rng) is some(win) { return win }
  while queue.pop_front() is some(visit) {
    invariant @is_sound(progress, first.distance)
      and keeps_paths((old progress).trail, progress.trail)
    invariant @are_lines(queue.items(), progress.trail, first.distance)
    decreases @free_room_left(progress) + queue.size

    if @expand(edit progress, visit, edit queue, may_recount, edit rng) is some(win) { return win }
  }

  none
}

// Undoes each step that could have led to a position. Those that were free go in `queue`.
fn Rewinder.expand(
  self,
  edit progress: Progress<C>,
  visit: Visit<C>,
  edit queue: Deque<Visit<C>>,
  may_recount: Bool,
  edit rng: Rng,
) -> Draft<C>? {
  proved require @is_sound(progress, visit.distance), @is_visit(visit, progress.trail)
  proved require @are_lines(queue.items(), progress.trail, visit.distance)
  claim never panics
  claim @is_sound(progress, visit.distance) and keeps_paths((old progress).trail, progress.trail)
  claim @are_lines(queue.items(), progress.trail, visit.distance)
  claim @free_room_left(progress) + queue.size <= @free_room_left(old progress) + old queue.size
  claim if result is some(win) { @is_line(win, []) and may_recount }

  if @steering.rank(@goal, visit.draft, visit.distance)
      > @steering.rank(@goal, progress.best.draft, progress.best.distance) {
    progress.best = visit
  }

  budget = @aim.max_moves - visit.distance
  if @rules.moves.all(move => move.cost > budget) { return none }

  spec to_goal = progress.trail.steps_on(visit.path).reversed()
  proof held_up_steps_wait(@rules, @goal, @solved, visit.draft, to_goal)
  var waiting = List<Step>()
  undos = undo_each(@rules, @repertoire, visit.draft, budget, edit waiting, edit rng)
  @steering.add_waiting(@rules, @goal, edit progress.backlog, waiting, visit.draft, visit.distance)
  for undone in take undos {
    invariant @is_sound(progress, visit.distance)
      and keeps_paths((old progress).trail, progress.trail)
    invariant @are_lines(queue.items(), progress.trail, visit.distance)

    proof undo_extends_line(@rules, @goal, @solved, undone, visit.draft, to_goal)
    proof undo_finds_win(@rules, @goal, @solved, undone, visit.draft, to_goal)
    if @goal.is_met_by_draft(undone.earlier) {
      if may_recount and not progress.seen.has(undone.earlier) { return undone.earlier }
      continue
    }

    cost = @rules.moves[undone.step.move].cost
    if cost == 0 and not (@has_free_room(progress) and progress.seen.add(undone.earlier)) {
      continue
    }

    path = progress.trail.extend(visit.path, undone.step)
    earlier = Visit { draft: take undone.earlier, path, distance: visit.distance + cost }
    if cost == 0 {
      queue.push_back(earlier)
      progress.free_count += 1
    } else {
      progress.arrivals.get_or_insert(earlier.distance, []).push(earlier)
    }
  }

  none
}

// As with wins, there's always enough room for one piece to visit every cell.
fn Rewinder.has_free_room(self, progress: Progress<C>) -> Bool {
  progress.free_count < max(free_room_per_breadth * @aim.breadth, @solved.cells.size)
}

// Picks the positions to follow, from those that weren't reached for less. A quarter of the places
// go to those with the most empty homes. The rest stay a fair sample, since lines through the
// positions that are left out turn up later as shortcuts.
fn Rewinder.choose_layer(
  self,
  take arrived: List<Visit<C>>,
  edit seen: Set<Draft<C>>,
  edit rng: Rng,
) -> List<Visit<C>> {
  claim never panics
  claim every visit in result { (old arrived).has(visit) }

  var layer = List<Visit<C>>()
  for visit in take arrived {
    invariant every kept in layer { (old arrived).has(kept) }

    if seen.add(visit.draft) { layer.push(visit) }
  }

  rng.shuffle(edit layer)
  if @steering.away_wanted() > 0 and layer.size > @aim.breadth {
    var rest = layer.split_off(@aim.breadth * 3 / 4)
    rest.sort_by_int(visit => -@steering.away(@goal, visit.draft))
    layer.append(rest)
  }

  layer.truncate(@aim.breadth)
  layer
}
