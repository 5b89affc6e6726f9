// What the scripts in this folder share. It has no `main`, so it isn't run as one.

import costlimit { Declarations, Measure }

pub data WrongAnswer { what: Text, found: Text }
pub data TooSlow { what: Text }

pub fn check_answer<T: Equal + Shown>(what: Str, found: T, expected: T) {
  if found != expected { fail WrongAnswer { what, found: "{found}" } }
}

pub fn time<E>(work: fn() fails E) -> Duration {
  started = Clock.monotonic()
  work()
  Clock.monotonic() - started
}

// Fails if `work` takes over `times` as long for the hard case as for the easy one. It takes the
// best of three tries at each, in turns, since the machine may be busy.
pub fn compare_times<T, E>(what: Str, easy: T, hard: T, times: Int, work: fn(T) fails E) {
  var best_easy = 1h, best_hard = 1h
  for _ in 0..3 {
    best_easy = min(best_easy, time(() => work(easy)))
    best_hard = min(best_hard, time(() => work(hard)))
  }

  Console.print("{what}: {best_easy} and {best_hard}")
  if best_hard > best_easy * times { fail TooSlow { what } }
}

// The tests in tests/ use this too. It's here because a script can't import a .tests file.
pub fn set_limit(edit host: Declarations, measure: Measure, path: Str, limit: Int) {
  match measure {
    :size => host.input(path, limit)
    :total => host.input_total(path, limit)
    :magnitude => host.input_magnitude(path, limit)
  }
}
