// What the scripts in test/ and slow/ check with.
import unix { Process }

pub fn check(holds: Bool, what: Str) {
  if not holds { panic("expected that {what}") }
}

// Whether there are this many values, each as `value_at` gives it. It makes no list to compare.
pub fn reads(values: [u32], size: Size, value_at: fn(Int) -> Int) -> Bool {
  for at, value in values {
    if value != value_at(at) { return false }
  }

  values.size == size
}

pub fn peak_bytes() -> Int {
  :ok(_, _, bytes) = Process.resource_usage() else panic("the system reports peak memory")
  bytes
}

// Other scripts run beside this one, so the clock would count their time too.
fn cpu_time() -> Duration {
  :ok(user, system, _) = Process.resource_usage() else panic("the system reports CPU time")
  Duration.from_ms((user + system) / 1000)
}

// A limit on the CPU time that some work takes.
pub type Budget { what: Text, limit: Duration, start: Duration }

// A loop that could take minutes if it went wrong calls this as it goes, so that it fails early.
pub fn Budget.check(self) {
  if cpu_time() - @start >= @limit { panic("expected that {@what} takes under {@limit}") }
}

// Does the work, checks its CPU time and prints it.
pub fn check_time<E>(what: Str, limit: Duration, work: fn(Budget) fails E) fails E {
  budget = Budget { what, limit, start: cpu_time() }
  work(budget)
  budget.check()
  Console.print("{what}: {cpu_time() - budget.start}")
}
