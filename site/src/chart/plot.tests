import ../helpers { at, meter_moving, meter_read_at, one_day }
import ../rules/house { House }

fn whole(ledger: Ledger) -> Plot { Plot(ledger, ledger.meter.span_of(ledger.meter.all_steps())) }

test "a flush is stacked on a shower, and has its own floor in its lane" {
  var ledger = Ledger(meter_moving([0, 8000, 14_000, 0]), House {})
  ledger.assign(1, :shower, 8000)
  ledger.assign(2, :shower, 8000)
  ledger.assign(2, :toilet, 6000)
  expect whole(ledger).stacked() == [
    Shape {
      account: :shower,
      path: "M250.0 600H500.0V1000H250.0ZM500.0 600H750.0V1000H500.0Z",
      top: 20.0,
    },
    Shape { account: :toilet, path: "M500.0 300H750.0V600H500.0Z", top: 20.0 },
  ]
  expect whole(ledger).lanes()[1]
    == Shape { account: :toilet, path: "M500.0 0H750.0V1000H500.0Z", top: 6.0 }
}

test "a month is drawn in liters a day" {
  plot = whole(Ledger(meter_moving(List.filled(30 * 24, 10_000), minutes_apart: 60), House {}))
  expect (plot.scale, plot.columns.size, plot.top()) == (:per_day, 30, 300.0)
}

test "close up, the scale suits the pace that's in view" {
  ledger = Ledger(
    meter_read_at(List.filled(2 * one_day, 200), it => it % 60 == 0 or it > one_day),
    House {},
  )
  (date, scale) = each(("06-01", Scale.per_hour), ("06-02", Scale.per_minute))
  expect Plot(ledger, Span { start: at("{date} 06:00"), end: at("{date} 09:00") }).scale == scale
}

test "ticks fall on round times, and name the day at midnight" {
  expect ticks(Span { start: at("06-01 22:10"), end: at("06-02 02:10") }).map(it => it.label)
    == ["23:00", "Jun 2", "01:00", "02:00"]
}
