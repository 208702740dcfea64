// What the page says about each suspected leak, and about readings that are far apart.
import ../rules/bill { Price, cost }
import ../rules/clock { minute }
import ../rules/leaks { Leak }
import ../rules/meter { Meter, longest_fine_wait }
import ./wording { Currency, decimals_for, exact_liters, length, liters, moment }

const nonstop_title = "Water running nonstop"
const empty_house_title = "Water used in the empty house"

pub data Finding { title: Text, began: Text, loss: Text, pattern: Text, advice: Text }

pub fn Finding.new(leak: Leak, price: Price, currency: Currency) -> Finding {
  Finding {
    title: match leak.kind {
      :trickle if leak.nonstop is not none => nonstop_title
      :trickle => "A steady trickle"
      :refill => "A toilet refilling in the empty house"
      :empty_house => empty_house_title
    },
    began: "Began {onset(leak)}",
    loss: "{liters_lost(leak)} · {currency.amount(cost(leak.volume, price))}",
    pattern: pattern(leak, price, currency),
    advice: advice(leak),
  }
}

// What it's called on the chart and under the table.
pub fn label(leak: Leak) -> Str {
  if leak.kind == :empty_house { return empty_house_title }
  if leak.nonstop is none { leak.kind.account.label } else { nonstop_title }
}

pub fn onset(leak: Leak) -> Text {
  "{moment(leak.span.start)}{if leak.is_start_known { "" } else { " or earlier" }}"
}

// The empty house's water is a leak however little it is, so it's never rounded to nothing.
fn liters_lost(leak: Leak) -> Text {
  if leak.kind != :empty_house or leak.volume >= 50 { return liters(leak.volume) }
  "{exact_liters(leak.volume, decimals_for([leak.volume]))} L"
}

fn pattern(leak: Leak, price: Price, currency: Currency) -> Text {
  if leak.kind == :empty_house { return "" }
  "{average(leak)}{rhythm(leak)}{outlook(leak, price, currency)}"
}

fn average(leak: Leak) -> Text {
  rate = leak.nonstop?.rate else return ""
  "It averaged {liters(rate.volume * minute / rate.seconds)} a minute. "
}

fn rhythm(leak: Leak) -> Text {
  if leak.kind == :trickle {
    return leak.daily_volume.map(it => "At last look it lost {liters(it)} a day. ") else ""
  }

  if leak.refill_count == 1 { return "Just one refill, which may have been a visitor. " }
  "{leak.refill_count.with_commas()} refills, about {length(leak.watched / (leak.refill_count - 1))} apart. "
}

fn outlook(leak: Leak, price: Price, currency: Currency) -> Text {
  forecast = leak.daily_volume.map(
    daily => "At that rate, 30 more days cost {currency.amount(cost(30 * daily, price))}."
  )
  if leak.nonstop is some(nonstop) and nonstop.is_still_running {
    return "It was still running at the last reading.{forecast.map(it => " {it}") else ""}"
  }

  if leak.has_stopped { return "It stopped after {moment(leak.span.end)}." }
  forecast else "It's too soon to tell if it has stopped."
}

fn advice(leak: Leak) -> Str {
  match leak.kind {
    :trickle => "Shut the house's main valve. If the meter still turns, the leak is outside."
    :refill => "Put food coloring in each tank. If it seeps into the bowl, replace the flapper."
    :empty_house => "Look for a dripping tap, a running toilet, or a machine that fills by itself."
  }
}

// A message for someone who can get to the house.
pub fn note(findings: [Finding]) -> Text {
  var text = "The water meter suggests a leak at the house. Could you take a look?"
  for it in findings {
    story = "{it.began}. {it.pattern}"
    text.add("\n\n{it.title} ({it.loss})\n{story.trim()}\nTo check: {it.advice}")
  }

  text
}

// This is none if the readings are close enough to tell fixtures apart.
pub fn far_apart(meter: Meter) -> Text? {
  // One pace has many usual waits if the logger is uneven, but those are close to its spacing.
  if meter.slow_wait() is some(wait)
      and (meter.stretches.size > 1 or 10 * (wait - meter.spacing).abs() > meter.spacing) {
    return "Some of the readings are {length(wait)} apart"
  }

  if meter.spacing > longest_fine_wait {
    "The readings are {length(meter.spacing)} apart"
  } else {
    none
  }
}
