// Upper bounds on counts, with arithmetic that never wraps around.

import ./rank { add, agrees, divide, list_rule, logarithm, multiply, rank, subtract }

pub type Count = Int where it >= 0
pub type Divisor = Int where it >= 1

pub type Bound =
  | at_most(Count)
  | too_large  // The arithmetic went past the largest Int, or an operation promised no bound.
  | unbounded(Text)  // This holds the path of an input that needs a size limit.
  | unbounded_total(Text)  // This holds the path of one that needs a total limit.
  | unbounded_magnitude(Text)  // And this, of one that needs a magnitude limit.

// A value's total is its size, plus the totals of its items and fields. A number's magnitude is its
// distance from 0, rounded up, and any other value's is 0.
pub type Measure = size | total | magnitude

internal fn Measure.unbounded(self, take input: Text) -> Bound {
  match self {
    :size => :unbounded(input)
    :total => :unbounded_total(input)
    :magnitude => :unbounded_magnitude(input)
  }
}

// The bound that a limit of this kind, or the lack of one, gives the input at that path.
internal fn Measure.bound(self, input: Str, limit: Count?) -> Bound {
  if limit is some(most) { :at_most(most) } else { @unbounded(input) }
}

pub Bound is Shown {
  fn text(self) -> Text {
    match self {
      :at_most(count) => count.with_commas()
      :too_large => "too large to count"
      :unbounded(input) => "unbounded ({input} has no limit)"
      :unbounded_total(input) => "unbounded ({input} has no total limit)"
      :unbounded_magnitude(input) => "unbounded ({input} has no magnitude limit)"
    }
  }
}

// What a bound means. `count` is a whole number of any size, so it may be far past the largest Int.
internal spec fn Bound.allows(self, count: Int) -> Bool {
  match self {
    :at_most(most) => count <= most
    :too_large | :unbounded(_) | :unbounded_total(_) | :unbounded_magnitude(_) => true
  }
}

pub fn Bound.is_within(self, limit: Int) -> Bool {
  claim result == not @allows(limit + 1)

  self is :at_most(count) and count <= limit
}

// Any number is less than :too_large, which is less than any kind of unbounded.
internal fn Bound.exceeds(self, other: Bound) -> Bool {
  match (self, other) {
    (_, :unbounded(_) | :unbounded_total(_) | :unbounded_magnitude(_)) => false
    (:unbounded(_) | :unbounded_total(_) | :unbounded_magnitude(_), _) => true
    (_, :too_large) => false
    (:too_large, _) => true
    (:at_most(a), :at_most(b)) => a > b
  }
}

internal fn Bound.larger(self, other: Bound) -> Bound {
  claim every n: Int { result.allows(n) == (@allows(n) or other.allows(n)) }

  if other.exceeds(self) { other } else { self }
}

// A number beats any other bound. Failing that, an unbounded verdict beats :too_large, since the
// limit that it asks for could still make this a number.
internal fn Bound.smaller(self, other: Bound) -> Bound {
  claim every n: Int { result.allows(n) == (@allows(n) and other.allows(n)) }

  if self is not :at_most(_) and other is not :at_most(_) { return @larger(other) }
  if @exceeds(other) { other } else { self }
}

internal fn Bound.plus(self, other: Bound) -> Bound {
  claim every a: Int, b: Int {
    if @allows(a) and other.allows(b) { result.allows(a + b) }
  }

  claim if self is :at_most(a) and other is :at_most(b) { is_exact(result, a + b) }
  claim every suspect: Bound {
    agrees(rank(result, suspect), add(rank(self, suspect), rank(other, suspect)))
  }

  (:at_most(a), :at_most(b)) = (self, other) else return @larger(other)
  if a.checked_add(b) is some(sum) { :at_most(sum) } else { :too_large }
}

// Takes off an amount that's at least `floor`, and stops at 0. A bound that's too large stays so,
// since nothing says how large it was.
internal fn Bound.minus(self, floor: Count) -> Bound {
  claim every a: Int, b: Int {
    if @allows(a) and b >= floor { result.allows(max(a - b, 0)) }
  }

  claim every suspect: Bound {
    rank(result, suspect) == subtract(rank(self, suspect), floor)
  }

  if self is :at_most(count) { :at_most(max(count - floor, 0)) } else { self }
}

// Zero times anything is zero, since work that's never done costs nothing.
internal fn Bound.times(self, other: Bound) -> Bound {
  claim every a: Int, b: Int {
    if a >= 0 and b >= 0 and @allows(a) and other.allows(b) { result.allows(a * b) }
  }

  claim if self is :at_most(a) and other is :at_most(b) { is_exact(result, a * b) }
  claim every suspect: Bound {
    agrees(rank(result, suspect), multiply(rank(self, suspect), rank(other, suspect)))
  }

  if self is :at_most(0) or other is :at_most(0) { return :at_most(0) }
  (:at_most(a), :at_most(b)) = (self, other) else return @larger(other)
  if a.checked_mul(b) is some(product) { :at_most(product) } else { :too_large }
}

// The list rule: the total of a list with at most so many items, each of at most that total.
internal fn list_total(items: Bound, item_total: Bound) -> Bound {
  claim every suspect: Bound {
    agrees(rank(result, suspect), list_rule(rank(items, suspect), rank(item_total, suspect)))
  }

  items.plus(items.times(item_total))
}

// Rounds up. A bound that's too large stays so, since nothing says how large it was.
internal fn Bound.divided_by(self, divisor: Divisor) -> Bound {
  claim every n: Int {
    if n >= 0 and @allows(n) { result.allows(n.ceil_div(divisor)) }
  }

  claim every suspect: Bound {
    rank(result, suspect) == divide(rank(self, suspect), divisor)
  }

  if self is :at_most(count) { :at_most(count.ceil_div(divisor)) } else { self }
}

internal fn Bound.log2(self) -> Bound {
  claim every n: Int {
    if @allows(n) { result.allows(halvings(n)) }
  } by {
    if self is :at_most(count) { halvings_never_fall(n, count) }
  }

  claim every suspect: Bound { rank(result, suspect) == logarithm(rank(self, suspect)) }

  if self is :at_most(count) { :at_most(log2_of(count)) } else { self }
}

internal fn log2_of(count: Count) -> Count {
  claim result == halvings(count)

  var left = Int(count), done = 0
  while left > 1 {
    left = left.ceil_div(2)
    done += 1
  }

  done
}

// The base-2 logarithm, rounded up, and 0 for 0.
internal spec fn halvings(n: Int) -> Int {
  claim 0 <= result <= max(n, 0)

  decreases max(n, 0)

  if n <= 1 { 0 } else { 1 + halvings(n.ceil_div(2)) }
}

internal proof fn halvings_never_fall(a: Int, b: Int) {
  claim if a <= b { halvings(a) <= halvings(b) }

  decreases max(a, 0)

  if 1 < a <= b { halvings_never_fall(a.ceil_div(2), b.ceil_div(2)) }
}

spec fn is_exact(bound: Bound, count: Int) -> Bool {
  if count <= Int.max_value() { bound is :at_most(n) and n == count } else { bound is :too_large }
}
