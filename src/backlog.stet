// The steps that undecided cells held up in one round, and which of them growth should fix cells
// for.

import ./rules { Step }

// Priorities are compared field by field, and higher is better.
pub data Priority {
  // How many homes were empty where the step was held up, up to `min_away`.
  away: Size,
  // If those were enough, this is that position's distance from the goal, or the `Approach`'s
  // score if that's 0. Otherwise it's minus the gap between the step and a filled home.
  score: Int,
  // The index of that home, among those that growth is pursuing.
  home: Size = 0,
}

Priority is Ordered

type Queue { priority: Priority, steps: List<Step> }

// For each name of a move, its steps of the highest priority.
pub type Backlog { queues: Map<Text, Queue> }
  claim every _, queue in @queues { not queue.steps.is_empty() }

pub fn Backlog.new() -> Backlog {
  claim every step: Step { not result.has(step) }

  Backlog { queues: Map() }
}

pub spec fn Backlog.has(self, step: Step) -> Bool {
  any _, queue in @queues { queue.steps.has(step) }
}

pub fn Backlog.add(edit self, name: Str, priority: Priority, step: Step) {
  claim every other: Step {
    if @has(other) { other == step or (old self).has(other) }
  }

  if edit @queues.get(name) is some(queue) and priority <= queue.priority {
    if priority == queue.priority { queue.steps.push(step) }
  } else {
    @queues[name] = Queue { priority, steps: [step] }
  }
}

pub fn Backlog.highest(self) -> Priority? { @queues.map((_, queue) => queue.priority).max() }

// Returns each name's steps. But while growth is heading for a home, it only returns those of the
// highest priority.
pub fn Backlog.choices(self, min_away: Size) -> List<List<Step>> {
  claim every steps in result {
    not steps.is_empty() and every step in steps { @has(step) }
  }

  highest = @highest() else return []
  is_steered = highest.away < min_away or highest.score < 0
  chosen = @queues.values().filter(queue => not is_steered or queue.priority == highest)
  chosen.map(queue => queue.steps)
}
