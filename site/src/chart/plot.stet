// The shapes of the flow chart, in a box that's 1000 wide and 1000 high, and is stretched to fit.
import ../detect/flow { rate_of }
import ../rules/accounts { Account, account_count }
import ../rules/clock { Span, day, hour, minute, since_midnight }
import ../rules/ledger { Ledger }
import ../rules/meter { Meter, Steps }
import ../text/wording

pub const side = 1000.0

const most_columns = 400

const column_lengths = [
  minute,
  2 * minute,
  5 * minute,
  10 * minute,
  30 * minute,
  hour,
  day,
  7 * day,
]

const tick_lengths = [
  minute,
  5 * minute,
  15 * minute,
  30 * minute,
  hour,
  3 * hour,
  6 * hour,
  12 * hour,
  day,
  2 * day,
  7 * day,
  14 * day,
  28 * day,
  91 * day,
]

// `rates` has each account's average flow, in liters a minute.
data Column { span: Span, rates: [F64; account_count] }

pub table Scale | label: Str        | minutes: F64 {
  per_minute    | "Liters a minute" | 1.0
  per_hour      | "Liters an hour"  | 60.0
  per_day       | "Liters a day"    | 1440.0
}

pub type Plot { window: Span, columns: List<Column>, pub readonly scale: Scale }

// `top` is the flow at the top of the box, in the plot's scale.
pub data Shape { key account: Account, path: Text, top: F64 }

pub data Tick { key at: Int, label: Text }

// Close up, each step is a column. Further out, columns are even lengths of time.
pub fn Plot.new(ledger: Ledger, window: Span) -> Plot {
  steps = ledger.meter.steps_in(window)
  is_close = steps.count() <= most_columns
  length = if is_close {
    ledger.meter.stretch_at((steps.from + steps.to) / 2).spacing
  } else {
    fitting(column_lengths, window, most_columns)
  }

  starts = if is_close {
    ledger.meter.readings[steps.from..steps.to].map(it => it.at)
  } else {
    multiples(length, window)
  }

  edges = [window.start] + starts.filter(it => it > window.start) + [window.end]

  columns =
    List.filled_by(edges.size - 1, i => column(ledger, Span { start: edges[i], end: edges[i + 1] }))
  scale: Scale = if length >= day {
    :per_day
  } else if length >= hour {
    :per_hour
  } else {
    :per_minute
  }

  Plot { window, columns, scale }
}

fn fitting(lengths: [Int], window: Span, most: Int) -> Int {
  lengths.first_where(it => it * most >= window.seconds())
    else (window.seconds().ceil_div(most * day) * day)
}

// They're counted from a Monday, so that weeks begin on one.
fn multiples(length: Int, window: Span) -> List<Int> {
  first = window.start + (4 * day - window.start).floor_mod(length)
  List.filled_by((window.end - first).ceil_div(length), i => first + i * length)
}

// A step that lies across two columns is shared between them by time.
fn column(ledger: Ledger, span: Span) -> Column {
  var rates = [0.0; account_count]
  steps = ledger.meter.steps_in(span)
  for step in steps.from..steps.to {
    if ledger.entries[step].volume == 0 { continue }
    whole = ledger.meter.span(step)
    part = F64(min(whole.end, span.end) - max(whole.start, span.start)) / F64(whole.seconds())
    for i, share in ledger.entries[step].shares {
      rates[i] += part * rate_of(share, span.seconds())
    }
  }

  Column { span, rates }
}

// A round flow that no column's whole stack is above.
pub fn Plot.top(self) -> F64 { @round_up(@columns.map(it => it.rates.sum()).max() else 0.0) }

fn Plot.round_up(self, rate: F64) -> F64 {
  var power = 1.0
  loop {
    for multiple in [1.0, 2.0, 3.0, 4.0, 6.0, 8.0] {
      if multiple * power >= rate * @scale.minutes { return multiple * power }
    }

    power *= 10.0
  }
}

fn Plot.accounts(self) -> List<Account> {
  Account.all.filter(account => @columns.any(it => it.rates[Int(account)] > 0.0))
}

// The accounts one on top of another, so that their outline is the meter's flow.
pub fn Plot.stacked(self) -> List<Shape> {
  top = @top()
  @accounts().map(account => @shape(account, top, is_stacked: true))
}

// Each account alone, on a scale of its own.
pub fn Plot.lanes(self) -> List<Shape> {
  @accounts().map(account => {
    top = @round_up(@columns.map(it => it.rates[Int(account)]).max() else 0.0)
    @shape(account, top)
  })
}

fn Plot.shape(self, account: Account, top: F64, is_stacked: Bool = false) -> Shape {
  height_of_one = side * @scale.minutes / top
  var path = ""
  for column in @columns {
    rate = column.rates[Int(account)]
    if rate == 0.0 { continue }
    below = if is_stacked { column.rates[..Int(account)].sum() } else { 0.0 }
    (left, right) = (x_of(column.span.start, @window), x_of(column.span.end, @window))
    margin = if @scale == :per_day { (right - left) * 0.07 } else { 0.0 }
    bottom = side - below * height_of_one
    path.add(rectangle(left + margin, bottom - rate * height_of_one, right - margin, bottom))
  }

  Shape { account, path, top }
}

// The runs of gaps that are wide enough to see. Unmeasured time is drawn however short, so it's
// widened to a column, and joined to any that this reaches.
pub fn gaps(meter: Meter, runs: [Steps], window: Span) -> List<Span> {
  least = window.seconds().ceil_div(most_columns)
  var drawn = List<Span>()
  for steps in runs {
    var span = meter.span_of(steps)
    if not span.overlaps(window) { continue }
    if span.seconds() < least {
      if not meter.has_unmeasured(steps) { continue }
      span.end = span.start + least
    }

    if drawn.last() is some(last) and span.start <= last.end {
      drawn[drawn.size - 1].end = span.end
    } else {
      drawn.push(span)
    }
  }

  drawn
}

pub fn x_of(at: Int, window: Span) -> F64 {
  F64(at.clamp(window.start, window.end) - window.start) * side / F64(window.seconds())
}

pub fn rectangle(left: F64, top: F64, right: F64, bottom: F64) -> Text {
  "M{left.to_fixed(1)} {top.to_fixed(0)}H{right.to_fixed(1)}V{bottom.to_fixed(0)}H{left.to_fixed(1)}Z"
}

pub fn ticks(window: Span) -> List<Tick> {
  multiples(fitting(tick_lengths, window, 7), window).map(at => Tick {
    at,
    label: if since_midnight(at) == 0 {
      wording.month_and_day(at)
    } else {
      wording.time_of_day(at)
    },
  })
}
