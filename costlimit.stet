// Bounds the work and the result size of a user-written expression, before it runs.

pub module

import scan
import ./core/bound
import ./core/breakdown
import ./core/declarations
import ./core/estimate as estimates
import ./core/expr
import ./core/limit
import ./core/operation
import ./core/parse as parser
import ./core/path
import ./core/shape
import ./core/walk

// A rule.
pub type Expr = expr.Expr
pub type Node = expr.Node
pub type Literal = expr.Literal
pub type Loop = expr.Loop
pub type Span = expr.Span

// What the host declares.
pub type Declarations = declarations.Declarations
pub type Budget = estimates.Budget
pub type Formula = operation.Formula
pub type Output = operation.Output
pub type Step = path.Step
pub type Measure = bound.Measure
pub type Count = bound.Count
pub type Divisor = bound.Divisor

// What it gets back.
pub type Estimate = estimates.Estimate
pub type Part = breakdown.Part
pub type Bound = bound.Bound
pub type Shape = shape.Shape
pub type Limit = limit.Limit

// What can go wrong.
pub type ParseError = scan.ParseError
pub type RuleError = walk.RuleError
pub type BadPath = path.BadPath
pub type NoSuchInput = limit.NoSuchInput
pub type ListWithFields = declarations.ListWithFields
pub type NoSuchArgument = declarations.NoSuchArgument

// Reads a rule. The host should evaluate this same tree, since that's what gets bounded.
pub fn parse(text: Str) -> Expr fails ParseError {
  claim terminates

  parser.parse(text)
}

// Bounds the cost and the result of every evaluation of a rule.
pub fn estimate(host: Declarations, rule: Expr) -> Estimate fails RuleError {
  claim terminates

  estimates.estimate(host, rule)
}

// Finds the largest limit on an input, such as "orders[].items", with which the rule fits the
// budget, if the other declarations stay as they are. That may be above its present limit.
// `measure` says which of the input's limits to vary. It's refused if declaring that limit would
// be.
pub fn largest_limit(
  host: Declarations,
  rule: Expr,
  input: Str,
  budget: Budget,
  measure: Measure = :size,
) -> Limit fails BadPath | ListWithFields | NoSuchInput | RuleError {
  claim terminates

  limit.largest_limit(host, rule, input, budget, measure)
}
