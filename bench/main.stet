// Times a million phrases, with no runs, short ones and very long ones, a capital, and paths.

import conjoin { Fragment, Options, all_of, join }

const count = 1_000_000

fn main() {
  time_runs(run_size: 1, run_count: 0)
  time_runs(run_size: 2, run_count: count / 2)
  time_runs(run_size: count / 2, run_count: 2)
  time_capital()
  time_paths()
}

fn time_runs(run_size: Int, run_count: Int) {
  phrases = List.filled_by(count, number => "the x{number} team{number / run_size}")
  list = timed_join("{run_count} runs", phrases, Options { gathers_runs: true })
  if list.runs.size != run_count { panic("the list has the wrong number of runs") }
}

// "I" is a byte shorter than "ı", so every span has to move.
fn time_capital() {
  phrases = List.filled_by(count, number => "ılık x{number} su")
  list = timed_join("a capital", phrases, Options { starts_sentence: true })
  if not list.text.starts_with("Ilık x0, ") { panic("the list has no capital") }
}

// Each end's longest cut is refused, one for a sign word and one for a path.
fn time_paths() {
  phrases = List.filled_by(count, number => "logged minus {number} my/{number} log.1 today")
  list = timed_join("paths", phrases, Options {})
  if list.text_at(list.phrases[1].span) != "minus 1 my/1 log.1" { panic("an item is cut wrongly") }
}

// Joins phrases, prints how long that took, and checks that they can be restored.
fn timed_join(label: Str, phrases: [Text], options: Options) -> Fragment {
  start = Clock.monotonic()
  list = join(all_of(phrases), options)
  Console.print("{label} in {(Clock.monotonic() - start).ms()} ms")
  if list.restore() != phrases { panic("the list doesn't restore to its phrases") }
  list
}
