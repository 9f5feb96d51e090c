// Times a million phrases, with no runs, short ones and very long ones.

import conjoin { Options, all_of, join }

const count = 1_000_000

fn main() {
  for (run_size, run_count) in [(1, 0), (2, count / 2), (count / 2, 2)] {
    phrases = List.filled_by(count, number => "the x{number} team{number / run_size}")
    start = Clock.monotonic()
    list = join(all_of(phrases), Options { gathers_runs: true })
    Console.print("{list.runs.size} runs in {(Clock.monotonic() - start).ms()} ms")
    if list.runs.size != run_count { panic("the list has the wrong number of runs") }
    if list.restore() != phrases { panic("the list doesn't restore to its phrases") }
  }
}
