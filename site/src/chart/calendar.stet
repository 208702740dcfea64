// The shapes of the season's map, which has a column for each day, with midnight at the top.
import ../rules/accounts { Account }
import ../rules/clock { Span, day, day_of, hour, minute, since_midnight }
import ../rules/ledger { Ledger }
import ../rules/meter { Steps }
import ./plot { rectangle, side, x_of }

pub data Patch { key account: Account, path: Text }

pub fn whole_days(span: Span) -> Span {
  Span { start: day_of(span.start) * day, end: span.end.ceil_div(day) * day }
}

// A refill is small but telling, so it always shows. A trickle is everywhere, so it shows only
// where there's nothing else. Unmeasured time is a gap, though it has no water.
fn main_account(ledger: Ledger, steps: Steps) -> Account? {
  totals = ledger.totals(steps)
  if totals[Int(Account.refill)] > 0 { return Account.refill }
  used = Account.all.filter(
    it => totals[Int(it)] > 0 or (it == :gap and ledger.meter.has_unmeasured(steps))
  )
  try used.max_by(it => if it == :trickle { -1 } else { totals[Int(it)] })
}

pub fn patches(ledger: Ledger, days: Span) -> List<Patch> {
  cell = if days.seconds() <= 120 * day { 5 * minute } else { hour / 4 }
  var all = Account.all.map(account => Patch { account, path: "" })
  var start = days.start, current: Account? = none
  for at in days.start..=days.end by cell {
    next = main_account(ledger, ledger.meter.steps_in(Span { start: at, end: at + cell }))
    if next == current { continue }
    if current is some(account) {
      all[Int(account)].path.add(outline(Span { start, end: at }, days))
    }

    (start, current) = (at, next)
  }

  all.filter(it => not it.path.is_empty())
}

// A rectangle for the span's part of each day.
pub fn outline(span: Span, days: Span) -> Text {
  var path = ""
  for midnight in day_of(span.start) * day..span.end by day {
    today = Span { start: midnight, end: midnight + day }
    path.add(
      rectangle(
        x_of(today.start, days),
        x_of(span.start, today),
        x_of(today.end, days),
        x_of(span.end, today),
      )
    )
  }

  path
}

// The time at a point that's these fractions of the way across and down.
pub fn time_at(days: Span, across: F64, down: F64) -> Int {
  count = days.seconds() / day
  column = (across * F64(count)).floor().to_int_clamped(0, count - 1)
  days.start + column * day + (down * 24.0).floor().to_int_clamped(0, 23) * hour + hour / 2
}
