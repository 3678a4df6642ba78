// Steers growth toward the homes that it still has to empty. On a large board, cells that are fixed
// at random seldom lead to them all.

import random { Rng }
import ./backlog { Priority }
import ./grid { Point }
import ./patch { Cell, Patch }

// How many rounds in a row may come no nearer to emptying a home. Some can't be emptied, and
// heading for one of those would use up the whole board.
const patience = 20

// `homes` are those that haven't been given up. Of two that are equally near, the later one is
// pursued.
pub type Pursuit { pub readonly homes: List<Point>, best: Priority? = none, idle_rounds: Size = 0 }

pub fn Pursuit.new(take homes: List<Point>, edit rng: Rng) -> Pursuit {
  var shuffled = homes
  rng.shuffle(edit shuffled)
  Pursuit { homes: shuffled }
}

// Takes note of the highest priority in a round that had too few empty homes. Once that stops
// rising, its home is given up.
pub fn Pursuit.note_round(edit self, highest: Priority) {
  if @best is some(best) and highest <= best {
    if @idle_rounds < patience {
      @idle_rounds += 1
      return
    }

    if highest.home < @homes.size { _ = @homes.remove(highest.home) }
    @best = none
  } else {
    @best = highest
  }

  @idle_rounds = 0
}

// Returns how far, across and then down, a patch's nearest square is from a point.
pub fn gap_to<C: Cell>(point: Point, patch: Patch<C>, anchor: Point) -> Int {
  proved require point.x.abs() <= 1 << 57, point.y.abs() <= 1 << 57
  proved require anchor.x.abs() <= 1 << 57, anchor.y.abs() <= 1 << 57
  claim never panics
  claim result >= 0

  gaps = patch.spots.map(spot => {
    offset = point.minus(anchor.plus(spot.offset))
    offset.x.abs() + offset.y.abs()
  })

  gaps.min() else panic("a patch has a square")
}
