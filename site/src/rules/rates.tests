import ../helpers { meter_moving }

const liter_a_minute = Rate { volume: 1000, seconds: 60 }

// Whether a liter a minute may last through, may show in and plainly runs in one step.
fn answers(meter: Meter, step: Int) -> (Bool, Bool, Bool) {
  (
    liter_a_minute.may_last_through(meter, Steps.one(step)),
    liter_a_minute.may_show_in(meter, step, 0),
    liter_a_minute.plainly_runs_in(meter, step),
  )
}

// The dial's tick is 100 milliliters.
fn answers_for_a_minute(volume: Int) -> (Bool, Bool, Bool) {
  answers(meter_moving([100, volume]), 1)
}

test answers_for_a_minute {
  399 => (false, false, false)
  400 => (true, true, false)
  500 => (true, true, false)
  501 => (true, true, true)
}

test "a late line's step still shows a flow, though the readings as they are rule it out" {
  late = meter_moving([100] + List.filled(30, 1000) + [0, 2000] + List.filled(30, 1000))
  expect answers(late, 31) == (false, true, true)
}

test "a flow may last through a coarse dial's still minute, but doesn't show in it" {
  expect answers(meter_moving([3785, 0]), 1) == (true, false, false)
}

test "an average leaves out the time of a step that it skips, but not that of a dry one" {
  meter = meter_moving([300, 0, 900, 700, 500])
  parts = [Steps { from: 0, to: 3 }, Steps.one(4)]
  expect Rate.over(meter, parts, step => if step == 2 { none } else { meter.volume(step) })
    == Rate { volume: 800, seconds: 180 }
}
