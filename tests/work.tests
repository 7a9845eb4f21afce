// Measures the work of a call. A test counts its work exactly, so that doesn't depend on the
// machine.
import runtime

pub fn effort<E>(work: fn() fails E) -> Int {
  before = work_so_far()
  work()
  work_so_far() - before
}

fn work_so_far() -> Int {
  runtime.read(:test_steps) else panic("a test counts its work")
}
