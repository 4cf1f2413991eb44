// What gathering's claims ask about the calls and clock readings so far. None of this runs.
part of gathering

// R2: no quote has beaten its timeout yet, since one that does ends the calls.
// R4: the clock has shown time left since the last answer or pause.
// P5: after a busy answer, the clock has moved on by the whole wait.
spec fn may_call(deadline: MonotonicTime) -> Bool {
  timed_call never returned :quote(_)
    and has_seen_time_left(deadline)
    and (after timed_call(_, _, _) returned _ { has_seen_time_left(deadline) })
    and (after pause(_) returned _ { has_seen_time_left(deadline) })
    and (after timed_call(_, _, _) returned :busy(wait) { has_seen_pass(wait) })
}

// R3 and R13: a pause is as long as the answer just before it asked, or else 200 ms.
// P6: nobody waits for a call back unless, since the answer, the clock has shown time for it.
spec fn may_pause(time: Duration, deadline: MonotonicTime) -> Bool {
  last timed_call returned heard
    and time == (if heard is :busy(wait) { wait } else { 200ms })
    and after timed_call(_, _, _) returned :busy(wait) {
      any Clock.monotonic() returned now { now + wait < deadline }
    }
}

// R2: the last call gave a quote before its timeout, and the clock showed time left after it came.
spec fn has_quoted_in_time(deadline: MonotonicTime) -> Bool {
  last timed_call returned :quote(_)
    and after timed_call(_, _, _) returned _ { has_seen_time_left(deadline) }
}

// P5: a quote that beats its timeout is only lost if time has run out, on a call back too.
// P6: nobody is given up early, unless the clock has shown that its call back would be too late.
spec fn may_give_up(deadline: MonotonicTime, has_tries_left: Bool) -> Bool {
  (after timed_call(_, _, _) returned :quote(_) { is_over(deadline) returned true })
    and (is_over(deadline) returned true
      or pause returned false
      or (has_tries_left and has_asked_to_wait_until(deadline)))
}

spec fn has_given(name: Str, quote: Quote) -> Bool {
  any Suppliers.ask(asked, _) returned :quote(given) { asked == name and identical(given, quote) }
}

spec fn has_seen_time_left(deadline: MonotonicTime) -> Bool {
  any Clock.monotonic() returned now { now < deadline }
}

spec fn has_asked_to_wait_until(deadline: MonotonicTime) -> Bool {
  last timed_call returned :busy(wait)
    and any Clock.monotonic() returned now { now + wait >= deadline }
}

spec fn has_seen_pass(time: Duration) -> Bool {
  any Clock.monotonic() returned start {
    any Clock.monotonic() returned now { now >= start + time }
  }
}

spec fn has_beaten(timeout: Duration) -> Bool {
  read_stopwatch.calls is [first, second]
    and first.result is some(sent)
    and second.result is some(received)
    and received - sent < timeout
}
