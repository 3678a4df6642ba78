// Remembers how a search reached each board. Paths share their beginnings, so each costs one step.

import ./rules { Step }

pub type PathId = Size

pub const empty_path: PathId = 0

type Link { parent: PathId, step: Step }

// Path n ends with links[n - 1].
pub type Trail { links: List<Link> }
  claim every index, link in @links { link.parent <= index }

pub fn Trail.new() -> Trail { Trail { links: [] } }

pub fn Trail.extend(edit self, path: PathId, step: Step) -> PathId {
  require @has(path)
  claim @has(result) and @steps_on(result) == (old self).steps_on(path) + [step]
  claim every other: PathId {
    if (old self).has(other) {
      @has(other) and @steps_on(other) == (old self).steps_on(other)
    }
  }

  @links.push(Link { parent: path, step })
  @links.size
}

pub fn Trail.has(self, path: PathId) -> Bool { path <= @links.size }

// Returns a path's steps, in the order that they were added.
pub fn Trail.steps(self, path: PathId) -> List<Step> {
  require @has(path)
  claim result == @steps_on(path)

  var steps = List<Step>(), rest = path
  while rest != empty_path {
    invariant @has(rest) and @steps_on(rest) + steps.reversed() == @steps_on(path)
    decreases rest

    link = @links[rest - 1]
    steps.push(link.step)
    rest = link.parent
  }

  steps.reversed()
}

pub spec fn Trail.steps_on(self, path: PathId) -> [Step] {
  decreases path

  link = @links.get(path - 1) else return []
  @steps_on(link.parent) + [link.step]
}

pub spec fn keeps_paths(trail: Trail, later: Trail) -> Bool {
  every path: PathId {
    if trail.has(path) {
      later.has(path) and later.steps_on(path) == trail.steps_on(path)
    }
  }
}
