import ./samples { at }

// The window closes at 11:00.
fn clock_sends_note(told: Str, start: Str) -> Bool {
  needs_note(at(told), at(start), at("11:00"), :clock_tick)
}

expect not clock_sends_note("10:00", "10:14") and clock_sends_note("10:00", "10:15")
expect not clock_sends_note("10:55", "11:00") and clock_sends_note("11:00", "11:01")
expect not clock_sends_note("11:01", "15:00")
