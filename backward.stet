// Grows pushing and sliding puzzles by undoing moves from a solved board.

pub module

import ./src/draft
import ./src/generator
import ./src/goal
import ./src/grid
import ./src/legend
import ./src/patch
import ./src/rules
import ./src/search

pub type Point = grid.Point
pub type Grid<T: Copy + Owned> = grid.Grid<T>
pub type UnevenRow = grid.UnevenRow

pub trait Cell = patch.Cell
pub type Direction = patch.Direction
pub type Patch<C: Cell> = patch.Patch<C>
pub type PatchError = patch.PatchError

pub type Legend<C: Cell> = legend.Legend<C>
pub type SymbolError = legend.SymbolError

pub type Rules<C: Cell> = rules.Rules<C>
pub type Move<C: Cell> = rules.Move<C>
pub type Step = rules.Step
pub type NotTerrain = rules.NotTerrain

pub type Goal<C: Cell> = goal.Goal<C>
pub type GoalError = goal.GoalError

pub type Options = generator.Options
pub type Count = generator.Count
pub type Percent = draft.Percent

pub type Puzzle<C: Cell> = generator.Puzzle<C>
pub type SearchReport = generator.SearchReport
pub type Verdict = search.Verdict
pub type NoPuzzle = generator.NoPuzzle

// Grows one puzzle. The same arguments always give the same one, so vary the seed to get more.
pub fn generate<C: Cell>(game: Rules<C>, solved: Goal<C>, options: Options, seed: Int) -> Puzzle<C>
    fails NoPuzzle {
  generator.generate(game, solved, options, seed)
}
