import ../helpers { meter_moving, vacancy }
import ../rules/house { House }

// The refills in an empty house whose meter moves by these milliliters, so many minutes apart.
fn refills_counted(minutes_apart: Int, volumes: List<Int>) -> Int {
  meter = meter_moving([100, 0] + volumes, minutes_apart: minutes_apart)
  var ledger = Ledger(meter, House { vacancies: [vacancy("06-01", "06-01")] })
  assign_fills(edit ledger, [Fill { offset: 0, seconds: 60 * minutes_apart, volume: 6000 }])
  ledger.count_refills(meter.all_steps())
}

test refills_counted {
  1, [6000, 0, 6000]              => 2
  1, [4000, 2000]                 => 1
  15, [4000, 2000]                => 1
  15, [6000, 6000, 6000]          => 3
  15, [6000, 6000, 0, 4000, 2000] => 3
  15, [4000, 2000, 6000]          => 2
  15, [6000, 4000, 2000]          => 2
}
