import ./parse { parse }

// How many tries the search takes to close in on `answer`.
fn tries(answer: Count) -> Int {
  var low = 0, high = Int.max_value(), count = 0
  while low < high {
    middle = next_try(low, high)
    if middle <= answer { low = middle } else { high = middle - 1 }
    count += 1
  }

  count
}

test "the search takes six tries, and one for each of the answer's bits after the first" {
  power = 1 << each(0..63)
  answer = each(power - 1, power, power + (power - 1))
  expect tries(answer) <= 6 + max(answer.bit_width() - 1, 0)
}

// Its claim counts the walks of the real search.
fn counted_search(cost: u8) -> Limit {
  tested claim if succeeds and result is :up_to(most) { passes.calls.size <= 8 + most.bit_width() }

  var host = Declarations.new()
  host.input("a")
  search(host, parse("a.map(x => x)"), :size, [:field("a")], Budget { cost })
}

expect counted_search(2) == :up_to(0) and counted_search(202) == :up_to(100)
