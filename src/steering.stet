// Decides which of the steps that undecided cells held up in a round gets its cells next.
//
// Growth usually goes outward, and takes a step that's as far from the goal as its name has got.
// But on a large board, that seldom leads to a home. So while growth has a target to reach, it
// takes the step that's nearest to one.

import random { Rng }
import ./draft { Draft, is_in_range }
import ./ending { winning_steps }
import ./goal { Goal }
import ./grid { Point, sides_of }
import ./line { Aim }
import ./patch { Cell, Patch, has_piece }
import ./rules { Rules, Step }

// How many rounds in a row may come no nearer to emptying a home. Some can't be emptied, and
// heading for one of those would use up the whole board.
const patience = 20

// A goal with an incidental piece this near a home gets no `way_home`. Saved seeds depend on that.
const near = 5

// Somewhere that growth may have to be led.
type Target =
  // A home that may have to be emptied, for `min_away`.
  | home(Point)
  // Where a winning step could start, if the incidental pieces are all far from the homes. It has
  // the gap from each point that's joined to there.
  | way_home(Map<Point, Size>)

// A number of cells.
type Gap = Int where it >= 0

// How a step leads to the target at an index, from a position with `away` empty homes. The gap is
// none if the step isn't joined to the target.
type Lead { target: Size, away: Size, gap: Gap? }

// Why a step might be next: it leads to a target, or it's held up at this distance from the goal.
type Priority = toward(Lead) | outward(Size)

// A position that has no target left to reach beats any that has.
fn Priority.beats(self, other: Priority) -> Bool {
  match (self, other) {
    (:outward(distance), :outward(rival)) => distance > rival
    (:outward(_), :toward(_)) => true
    (:toward(_), :outward(_)) => false
    (:toward(lead), :toward(rival)) => lead.rank() > rival.rank()
  }
}

// Empty homes come first, and then a small gap. Of two targets that are equally near, the later one
// wins.
fn Lead.rank(self) -> (Size, Bool, Int, Size) { (@away, @gap is not none, -(@gap else 0), @target) }

pub type Steering {
  aim: Aim,
  targets: List<Target>,
  // The best lead to a home since one was last given up, and how many rounds haven't beaten it.
  best_lead: Lead? = none,
  idle_rounds: Size = 0,
  // Whether so many homes have been given up that `min_away` is out of reach.
  pub readonly has_given_up: Bool = false,
}

pub fn Steering.new<C: Cell>(rules: Rules<C>, goal: Goal<C>, aim: Aim, edit rng: Rng) -> Steering {
  claim never panics

  var homes: List<Point> = if aim.min_away > 0 { goal.homes() } else { [] }
  rng.shuffle(edit homes)
  var targets = homes.map(home => Target.home(home))
  if find_way_home(rules, goal, aim.max_moves) is some(way) { targets.push(way) }
  Steering { aim, targets }
}

// How many empty homes growth is still trying for.
pub fn Steering.away_wanted(self) -> Size {
  if @has_given_up { 0 } else { @aim.min_away }
}

// Counts a draft's empty homes, up to as many as are wanted.
pub fn Steering.away<C: Cell>(self, goal: Goal<C>, draft: Draft<C>) -> Size {
  if @away_wanted() == 0 { 0 } else { min(goal.empty_homes(draft), @away_wanted()) }
}

// Orders lines. Reaching `min_moves` comes first, so that the best line shows whether any did. Then
// come empty homes, and then cost.
pub fn Steering.rank<C: Cell>(
  self,
  goal: Goal<C>,
  start: Draft<C>,
  cost: Size,
) -> (Bool, Size, Size) {
  (cost >= @aim.min_moves, @away(goal, start), cost)
}

// Adds the steps that were held up at a draft to the backlog.
pub fn Steering.add_waiting<C: Cell>(
  self,
  rules: Rules<C>,
  goal: Goal<C>,
  edit backlog: Backlog,
  steps: [Step],
  draft: Draft<C>,
  distance: Size,
) {
  proved require every step in steps { is_in_range(rules, step) }
  claim never panics
  claim every step: Step {
    if backlog.has(step) { steps.has(step) or (old backlog).has(step) }
  }

  if steps.is_empty() { return }
  away = @away(goal, draft)
  var is_led = false
  for index, target in @targets {
    if not @has_to_reach(goal, target, draft, away, distance) { continue }
    is_led = true
    for step in steps {
      move = rules.moves[step.move]
      lead = Lead { target: index, away, gap: target.gap_from(move.patch, step.at) }
      backlog.add(move.name, :toward(lead), step)
    }
  }

  if is_led { return }
  for step in steps {
    backlog.add(rules.moves[step.move].name, :outward(distance), step)
  }
}

// A position with too few empty homes heads for those that are filled. One with enough only needs
// leading while it's no distance from a win, as when a far keeper is still walking to a crate.
fn Steering.has_to_reach<C: Cell>(
  self,
  goal: Goal<C>,
  target: Target,
  draft: Draft<C>,
  away: Size,
  distance: Size,
) -> Bool {
  match target {
    :home(home) => away < @away_wanted() and goal.is_filled(draft, home)
    :way_home(_) => away >= @away_wanted() and distance == 0
  }
}

// Gives up the home that growth is heading for, once too many rounds have come no nearer.
pub fn Steering.note_round(edit self, backlog: Backlog) {
  some(:toward(lead)) = backlog.highest() else return
  if @targets.get(lead.target) is not some(:home(_)) { return }

  is_nearer = @best_lead is not some(best) or lead.rank() > best.rank()
  if is_nearer {
    @best_lead = lead
    @idle_rounds = 0
  } else if @idle_rounds < patience {
    @idle_rounds += 1
  } else {
    _ = @targets.remove(lead.target)
    @best_lead = none
    @has_given_up = @targets.count(target => target is :home(_)) < @aim.min_away
  }
}

type Queue { priority: Priority, steps: List<Step> }

// The steps that were held up in one round. For each name of a move, it keeps those of the highest
// priority.
pub type Backlog { queues: Map<Text, Queue> }
  claim every _, queue in @queues { not queue.steps.is_empty() }

pub fn Backlog.new() -> Backlog {
  claim every step: Step { not result.has(step) }

  Backlog { queues: Map() }
}

pub spec fn Backlog.has(self, step: Step) -> Bool {
  any _, queue in @queues { queue.steps.has(step) }
}

fn Backlog.add(edit self, name: Str, priority: Priority, step: Step) {
  claim every other: Step {
    if @has(other) { other == step or (old self).has(other) }
  }

  if edit @queues.get(name) is some(queue) and not priority.beats(queue.priority) {
    if priority == queue.priority { queue.steps.push(step) }
  } else {
    @queues[name] = Queue { priority, steps: [step] }
  }
}

fn Backlog.highest(self) -> Priority? {
  var highest: Priority? = none
  for _, queue in @queues {
    if highest is not some(best) or queue.priority.beats(best) { highest = queue.priority }
  }

  highest
}

// Picks the step whose cells are fixed next. Each name among the choices gets the same chance.
// Otherwise a move that's nearly always possible, such as a walk, would crowd out the rest, and
// grow one long corridor.
pub fn Backlog.choose(self, edit rng: Rng) -> Step? {
  claim never panics
  claim if result is some(step) { @has(step) }

  steps = try rng.choice(@choices())
  rng.choice(steps) else panic("a name is only listed if it has steps")
}

// Returns each name's steps. But while growth is heading for a target, it only returns the nearest.
fn Backlog.choices(self) -> List<List<Step>> {
  claim every steps in result {
    not steps.is_empty() and every step in steps { @has(step) }
  }

  highest = @highest() else return []
  chosen = @queues.values().filter(queue => highest is :outward(_) or queue.priority == highest)
  chosen.map(queue => queue.steps)
}

// Returns how many cells a patch is from the target, or none if they aren't joined. To a home,
// that's from its nearest square, across and then down.
fn Target.gap_from<C: Cell>(self, patch: Patch<C>, anchor: Point) -> Gap? {
  proved require if self is :home(home) { home.x.abs() <= 1 << 57 and home.y.abs() <= 1 << 57 }
  proved require anchor.x.abs() <= 1 << 57, anchor.y.abs() <= 1 << 57
  claim never panics

  match self {
    :way_home(gaps) => gaps.get(anchor)
    :home(home) => {
      gaps = patch.spots.map(spot => {
        offset = home.minus(anchor.plus(spot.offset))
        offset.x.abs() + offset.y.abs()
      })

      gaps.min() else panic("a patch has a square")
    }
  }
}

// If the goal put its incidental pieces far away, every position is a win until one of them comes
// to a home. So this measures the way there, round the goal's obstacles and homes.
fn find_way_home<C: Cell>(rules: Rules<C>, goal: Goal<C>, max_moves: Size) -> Target? {
  claim never panics

  homes = Set.of(goal.homes())
  if not is_far(goal, homes) { return none }

  // A step that covers no home only clears a bare cell, which needn't have a piece to clear.
  var gaps = Map<Point, Size>()
  for step in winning_steps(rules, goal, max_moves) {
    spots = rules.moves[step.move].patch.spots
    if spots.any(spot => homes.has(step.at.plus(spot.offset))) { gaps[step.at] = 0 }
  }

  if gaps.is_empty() { return none }
  for position in 0..goal.arrangement.cells.size {
    invariant every at, gap in gaps { goal.arrangement.has(at) and gap <= position }

    if position >= gaps.size { break }
    next_gap = gaps.value_at(position) + 1
    for side in sides_of(gaps.key_at(position)) {
      invariant every at, gap in gaps { goal.arrangement.has(at) and gap <= position + 1 }

      given = goal.arrangement.get(side) else continue
      is_blocked = homes.has(side) or given?.terrain() == rules.obstacle
      if not is_blocked { _ = gaps.get_or_insert(side, next_gap) }
    }
  }

  Target.way_home(gaps)
}

// Whether the goal has incidental pieces, but none near a home, counting across plus down.
fn is_far<C: Cell>(goal: Goal<C>, homes: Set<Point>) -> Bool {
  proved require every home in homes { goal.arrangement.has(home) }
  claim never panics

  pieces = goal.arrangement.points_where(given => given is some(cell) and has_piece(cell))
  incidental = pieces.filter(at => not homes.has(at))
  not incidental.is_empty()
    and incidental.all(
      at => homes.all(home => (at.x - home.x).abs() + (at.y - home.y).abs() > near)
    )
}
