// What the host has given the page, and what follows from it.
import ../detect/analysis
import ../detect/examples { Example }
import ../rules/bill { Price }
import ../rules/house { House }
import ../rules/meter { Meter, Reading }
import ../sample
import ../text/wording { Currency }

pub type Source = nothing | sample

pub data Notes {
  house: House = House {},
  labels: List<Example> = [],
  price: Price = 6.50,
  currency: Currency = :dollar,
}

// This stands in while nothing is open, and is never shown.
const idle_meter = Meter.of([Reading { at: 0, total: 0 }, Reading { at: 60, total: 0 }])
  else panic("those readings are in order")

pub var source = Source.nothing
var notes = Notes { house: sample.cottage }

pub live readings = if @source == :sample { sample.simulate_season().meter } else { idle_meter }
pub live season = @readings.span_of(@readings.all_steps())
pub live home = @notes.house
pub live labels = @notes.labels
pub live price = @notes.price
pub live currency = @notes.currency

pub live baseline = analysis.baseline(@readings, @home)
pub live ledger = analysis.explain(@baseline, @labels)

pub fn open(chosen: Source) { @source = chosen }
