// What the page says about each suspected leak.
import ../rules/bill { Price, cost }
import ../rules/leaks { Leak }
import ./wording { Currency, length, liters, moment }

pub data Finding { title: Text, began: Text, loss: Text, pattern: Text, advice: Text }

pub fn Finding.new(leak: Leak, price: Price, currency: Currency) -> Finding {
  Finding {
    title: if leak.kind == :trickle {
      "A steady trickle"
    } else {
      "A toilet refilling in the empty house"
    },
    began: "Began {onset(leak)}",
    loss: "{liters(leak.volume)} · {currency.amount(cost(leak.volume, price))}",
    pattern: "{rhythm(leak)}{outlook(leak, price, currency)}",
    advice: advice(leak),
  }
}

pub fn onset(leak: Leak) -> Text {
  "{moment(leak.span.start)}{if leak.is_start_known { "" } else { " or earlier" }}"
}

fn rhythm(leak: Leak) -> Text {
  if leak.kind == :trickle {
    return leak.daily_volume.map(it => "At last look it lost {liters(it)} a day. ") else ""
  }

  if leak.bursts == 1 { return "Just one refill, which may have been a visitor. " }
  "{leak.bursts.with_commas()} refills, about {length(leak.watched / (leak.bursts - 1))} apart. "
}

fn outlook(leak: Leak, price: Price, currency: Currency) -> Text {
  if leak.has_stopped { return "It stopped after {moment(leak.span.end)}." }
  daily = leak.daily_volume else return "It's too soon to tell if it has stopped."
  "At that rate, 30 more days cost {currency.amount(cost(30 * daily, price))}."
}

fn advice(leak: Leak) -> Str {
  match leak.kind {
    :trickle => "Shut the house's main valve. If the meter still turns, the leak is outside."
    :refill => "Put food coloring in each tank. If it seeps into the bowl, replace the flapper."
  }
}

// A message for someone who can get to the house.
pub fn note(findings: [Finding]) -> Text {
  var text = "The water meter suggests a leak at the house. Could you take a look?"
  for it in findings {
    text.add("\n\n{it.title} ({it.loss})\n{it.began}. {it.pattern}\nTo check: {it.advice}")
  }

  text
}
