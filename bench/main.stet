// Times a million phrases, with no runs, short ones and very long ones, a capital, and paths.

import conjoin { Options, all_of, join }

const count = 1_000_000

fn main() {
  for (run_size, run_count) in [(1, 0), (2, count / 2), (count / 2, 2)] {
    phrases = List.filled_by(count, number => "the x{number} team{number / run_size}")
    start = Clock.monotonic()
    list = join(all_of(phrases), Options { gathers_runs: true })
    Console.print("{list.runs.size} runs in {(Clock.monotonic() - start).ms()} ms")
    if list.runs.size != run_count { panic("the list has the wrong number of runs") }
    if list.restore() != phrases { panic("the list doesn't restore to its phrases") }
  }

  time_capital()
  time_paths()
}

// "I" is a byte shorter than "ı", so every span has to move.
fn time_capital() {
  phrases = List.filled_by(count, number => "ılık x{number} su")
  start = Clock.monotonic()
  list = join(all_of(phrases), Options { starts_sentence: true })
  Console.print("a capital in {(Clock.monotonic() - start).ms()} ms")
  if not list.text.starts_with("Ilık x0, ") { panic("the list has no capital") }
  if list.restore() != phrases { panic("the list doesn't restore to its phrases") }
}

// Each end's longest cut is refused, one for a sign word and one for a path.
fn time_paths() {
  phrases = List.filled_by(count, number => "logged minus {number} my/{number} log.1 today")
  start = Clock.monotonic()
  list = join(all_of(phrases))
  Console.print("paths in {(Clock.monotonic() - start).ms()} ms")
  if list.text_at(list.phrases[1].span) != "minus 1 my/1 log.1" { panic("an item is cut wrongly") }

  if list.restore() != phrases { panic("the list doesn't restore to its phrases") }
}
