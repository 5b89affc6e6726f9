// What a host learns about a rule.

import ./bound { Bound }
import ./declarations { Declarations }
import ./expr { Expr }
import ./shape { Shape }
import ./walk { RuleError, walk_rule }

pub type Estimate {
  pub readonly cost: Bound,
  pub readonly output: Shape,  // The size of the result, and of the values inside it.
}

pub fn estimate(host: Declarations, rule: Expr) -> Estimate fails RuleError {
  walked = walk_rule(host, rule)
  Estimate { cost: walked.cost, output: walked.shape }
}
