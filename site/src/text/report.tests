import ../helpers { meter_moving, vacancy }
import ../rules/house { House }
import ../rules/leaks { find_leaks }
import ../rules/ledger { Ledger }
import ../rules/meter { Reading }

// Takes so many waits of so many seconds each.
fn note_on(runs: List<(Int, Int)>) -> Text {
  var readings: List<Reading> = [Reading { at: 0, total: 0 }]
  for (count, wait) in runs {
    for _ in 0..count {
      readings.push(Reading { at: readings[readings.size - 1].at + wait, total: 0 })
    }
  }

  far_apart(Meter.of(readings) else panic("they're in order")) else "none"
}

test note_on {
  [(23, 3600), (2000, 60)]             => "none"
  [(24, 3600), (2000, 60)]             => "Some of the readings are 60 minutes apart"
  [(48, 900), (2000, 60), (48, 900)]   => "Some of the readings are 15 minutes apart"
  [(100, 900), (2000, 60), (26, 3600)] => "Some of the readings are 60 minutes apart"
  [(1000, 300), (2000, 60)]            => "none"
  [(240, 360), (2000, 300)]            => "Some of the readings are 6 minutes apart"
  [(336, 3600), (240, 60)]             => "Some of the readings are 60 minutes apart"
  [(336, 3600)]                        => "The readings are 60 minutes apart"
  [(200, 3600), (100, 3601)]           => "The readings are 60 minutes apart"
  [(1000, 300), (400, 301)]            => "none"
  [(60, 900), (30, 60)]                => "The readings are 15 minutes apart"
}

test "the plumber is told of the empty house's water, with no rate or forecast" {
  house = House { vacancies: [vacancy("06-01", "06-01")] }
  var ledger = Ledger(meter_moving([0] + List.filled(23, 500), minutes_apart: 60), house)
  ledger.assume_nobody_comes()
  expect note(find_leaks(ledger).map(it => Finding(it, 6.50, :dollar))) == """
    The water meter suggests a leak at the house. Could you take a look?

    Water used in the empty house (11.5 L · $0.07)
    Began Mon Jun 1, 01:00.
    To check: Look for a dripping tap, a running toilet, or a machine that fills by itself.
    """
}
