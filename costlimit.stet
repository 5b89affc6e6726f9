// Bounds the work and the result size of a user-written expression, before it runs.

pub module

import ./core/bound

pub type Count = bound.Count

pub type Bound = bound.Bound
