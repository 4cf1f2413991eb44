// Waits that end on time.
//
// A timer may fire late by a share of its length: on Linux a thousandth, or a two-hundredth under
// `nice`. A slot's waits come one after another, so that would add up to more than R8 allows.
import tasks

// Returns false if the sleep was cut short.
pub fn sleep(time: Duration) -> Bool {
  // Aiming short never makes it end early.
  claim if result {
    any Clock.monotonic() returned start {
      last Clock.monotonic returned now and now >= start + time
    }
  }

  end = Clock.monotonic() + time
  loop {
    left = end - Clock.monotonic()
    if left <= 0s { return true }

    // Aim a hundredth short, so that the timer that reaches the end is a very brief one.
    if Timer.sleep(left - left / 100) is not :woke { return false }
  }
}

// Runs `f`, and cancels its waits once `time` has passed.
pub inline fn cancel_after<R: Any>(time: Duration, f: fn() -> R) -> R {
  tasks.cancel_when(f, () => { _ = sleep(time) })
}
