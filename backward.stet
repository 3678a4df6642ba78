// Grows pushing and sliding puzzles by undoing moves from a solved board.
//
// Make your own type a `Cell`, draw moves and a goal with a `Legend`, add the moves to `Rules`, and
// call `generate`. demo/crates.stet is a whole program that does so.

pub module

import ./src/draft
import ./src/generator
import ./src/goal as goals
import ./src/grid
import ./src/legend
import ./src/patch
import ./src/rules as games
import ./src/search

// Grows one puzzle. The same arguments always give the same one, so vary the seed to get more.
pub fn generate<C: Cell>(rules: Rules<C>, goal: Goal<C>, options: Options, seed: Int) -> Puzzle<C>
    fails NoPuzzle uses nothing {
  claim same as generator.generate
  claim terminates
  claim never panics

  generator.generate(rules, goal, options, seed)
}

// Boards.
pub trait Cell = patch.Cell
pub type Point = grid.Point
pub type Grid<T: Copy + Owned> = grid.Grid<T>

// Describing a game.
pub type Legend<C: Cell> = legend.Legend<C>
pub type Patch<C: Cell> = patch.Patch<C>
pub type Direction = patch.Direction
pub type Rules<C: Cell> = games.Rules<C>
pub type Move<C: Cell> = games.Move<C>
pub type Cost = games.Cost
pub type Goal<C: Cell> = goals.Goal<C>

// Asking for a puzzle, and what comes back.
pub type Options = generator.Options
pub type Count = generator.Count
pub type Percent = draft.Percent
pub type Puzzle<C: Cell> = generator.Puzzle<C>
pub type Step = games.Step
pub type SearchReport = generator.SearchReport
pub type Verdict = search.Verdict

// Failures.
pub type UnevenRow = grid.UnevenRow
pub type SymbolError = legend.SymbolError
pub type PatchError = patch.PatchError
pub type NotTerrain = games.NotTerrain
pub type GoalError = goals.GoalError
pub type NoPuzzle = generator.NoPuzzle
