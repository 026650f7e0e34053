// What one stretch allows as time passes, under two sets of rules at once. That's how a draft is
// compared with what's published.
import ./clock { Minute, Period }
import ./restriction { Allowance, Rule }

pub data Run { period: Period, before: Allowance, after: Allowance }

pub fn Run.is_lost(self) -> Bool { @after.rank() < @before.rank() }
pub fn Run.is_gained(self) -> Bool { @after.rank() > @before.rank() }

pub fn runs(before: [Rule], after: [Rule], permit: Str?, period: Period) -> List<Run> {
  require period.start < period.end

  // The runs follow one another through the whole period, and each is true for all its minutes.
  claim result.first()?.period.start == period.start and result.last()?.period.end == period.end
  claim every i in 1..result.size { result[i].period.start == result[i - 1].period.end }
  claim every run in result { run.is_true_to(before, after, permit) }
  claim every minute in period.start..period.end {
    any run in result { run.period.start <= minute < run.period.end }
  }

  var found = List<Run>(), start = period.start
  while start < period.end {
    invariant every minute in period.start..start {
      any run in found { run.period.start <= minute < run.period.end }
    }

    run = starting_at(start, period.end, before, after, permit)
    start = run.period.end
    found.push(run)
  }

  found
}

pub spec fn Run.is_true_to(self, before: [Rule], after: [Rule], permit: Str?) -> Bool {
  every minute in @period.start..@period.end {
    @before.is_true_at(before, permit, minute) and @after.is_true_at(after, permit, minute)
  }
}

// A rule may start or end without changing either answer, so a run can go on past that.
fn starting_at(start: Minute, end: Minute, before: [Rule], after: [Rule], permit: Str?) -> Run {
  require start < end
  claim result.period.start == start and start < result.period.end <= end
  claim result.is_true_to(before, after, permit)

  var run = steady_from(start, end, before, after, permit)
  while run.period.end < end {
    next = steady_from(run.period.end, end, before, after, permit)
    if next.before != run.before or next.after != run.after { break }
    run.period.end = next.period.end
  }

  run
}

fn steady_from(start: Minute, end: Minute, before: [Rule], after: [Rule], permit: Str?) -> Run {
  require start < end
  claim result.period.start == start and start < result.period.end <= end
  claim result.is_true_to(before, after, permit)

  until =
    restriction.all_steady_until(after, start, restriction.all_steady_until(before, start, end))
  Run {
    period: Period { start, end: until },
    before: restriction.allowance_at(before, permit, start),
    after: restriction.allowance_at(after, permit, start),
  }
}
