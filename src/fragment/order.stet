// Where a fragment's phrases and runs may lie, for the claims on `Fragment`. Nothing here runs.

part of fragment

// Whether each phrase is inside the text, and comes after all the earlier ones. So do its shared
// words, unless they're the very same ones.
pub spec fn are_in_order(phrases: [Placement], text_size: Int) -> Bool {
  every later, phrase in phrases {
    phrase.fits(text_size) and every earlier in 0..later { phrases[earlier].precedes(phrase) }
  }
}

// A phrase's beginning, its own words and its ending have to come in that order.
spec fn Placement.fits(self, size: Int) -> Bool {
  (@beginning?.span.end else 0) <= @span.start
    and @span.end <= (@ending?.span.start else size)
    and @outer_end() <= size
}

spec fn Placement.precedes(self, later: Placement) -> Bool {
  @span.end <= later.span.start
    and (@shares_words_with(later) or @outer_end() <= later.outer_start())
}

// Whether each span is inside the text, after all the earlier ones, and covers a run of phrases.
pub spec fn are_runs(runs: [Span], phrases: [Placement], text_size: Int) -> Bool {
  opaque
  every later, run in runs {
    run.end <= text_size
      and covers_run(run, phrases)
      and every earlier in 0..later { runs[earlier].end <= run.start }
  }
}

spec fn covers_run(run: Span, phrases: [Placement]) -> Bool {
  any last in 1..phrases.size {
    any first in 0..last { covers_just(run, phrases, first, last) }
  }
}

// Whether the phrases from first to last all share the same words, and a span covers them and those
// words, and nothing of any other phrase.
pub spec fn covers_just(run: Span, phrases: [Placement], first: Int, last: Int) -> Bool {
  0 <= first < phrases.size and every index, phrase in phrases {
    if first <= index <= last {
      phrase.shares_something()
        and phrase.shares_words_with(phrases[first])
        and run.start <= phrase.outer_start()
        and phrase.outer_end() <= run.end
    } else {
      phrase.outer_end() <= run.start or run.end <= phrase.outer_start()
    }
  }
}

internal spec fn Placement.shares_something(self) -> Bool {
  @beginning is not none or @ending is not none
}

internal spec fn Placement.shares_words_with(self, other: Placement) -> Bool {
  @beginning == other.beginning and @ending == other.ending
}

spec fn Placement.outer_start(self) -> Int { @beginning?.span.start else @span.start }

spec fn Placement.outer_end(self) -> Int { @ending?.span.end else @span.end }

proof fn runs_are_appended(left: Fragment, right: Fragment, runs: [Span], phrases: [Placement]) {
  require phrases == left.phrases + right.phrases.map(phrase => phrase.shifted_by(left.text.size))
  require runs == left.runs + right.runs.map(run => run.shifted_by(left.text.size))
  claim are_runs(runs, phrases, left.text.size + right.text.size)

  count = left.phrases.size
  prove every index in left.runs.size..runs.size { covers_run(runs[index], phrases) } by {
    run = right.runs[index - left.runs.size]
    prove every last in 1..right.phrases.size {
      every first in 0..last {
        if covers_just(run, right.phrases, first, last) { covers_run(runs[index], phrases) }
      }
    } by {
      prove covers_just(runs[index], phrases, count + first, count + last)
    }
  }
}
