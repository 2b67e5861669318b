// How the scripts in test/ time their work. A limit is on CPU time, and is several times what the
// work should take, so that it only stops work that has become far slower, as by turning quadratic.

import tasks

import binders { BindingError, RuleError }

// Logs how long the work takes, and returns its answer. It panics if the work is over the limit.
pub fn timed<T: Owned + Copy>(
  title: Str,
  limit: Duration = 30s,
  work: concurrent fn() -> T fails BindingError | RuleError,
) -> T {
  start = Clock.monotonic()
  answer = tasks.isolated(
    limits: tasks.Limits { cpu: :total(limit) },
    work,
  ) catch tasks.StopReport(report) {
    panic("{title}: {report}")
  }

  Console.print("  {title}: {(Clock.monotonic() - start).ms()} ms")
  answer
}

// The same, for work that says whether its answer was right.
pub fn check(
  title: Str,
  limit: Duration = 30s,
  holds: concurrent fn() -> Bool fails BindingError | RuleError,
) {
  if not timed(title, limit, holds) { panic("{title}: a wrong answer") }
}
