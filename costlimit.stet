// Bounds the work and the result size of a user-written expression, before it runs.

pub module

import scan
import ./core/bound
import ./core/expr
import ./core/parse as parser

pub type Span = expr.Span

pub type Loop = expr.Loop

pub type Literal = expr.Literal

pub type Node = expr.Node

pub type Bound = bound.Bound
pub type Count = bound.Count
pub type Expr = expr.Expr
pub type ParseError = scan.ParseError

// Reads a rule. The host should evaluate this same tree, since that's what gets bounded.
pub fn parse(text: Str) -> Expr fails ParseError { parser.parse(text) }
