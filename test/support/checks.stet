// What the scripts in test/ and slow/ check with.
import unix { Process }

pub fn check(holds: Bool, what: Str) {
  if not holds { panic("expected that {what}") }
}

// Whether there are this many values, each as `value_at` gives it. It makes no list to compare.
pub fn reads(values: [u32], size: Size, value_at: fn(Int) -> Int) -> Bool {
  for at, value in values {
    if value != value_at(at) { return false }
  }

  values.size == size
}

pub fn peak_bytes() -> Int {
  :ok(_, _, bytes) = Process.resource_usage() else panic("the system reports peak memory")
  bytes
}
