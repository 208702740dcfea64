// What one leak has of the ledger's water, and when it could be seen.
import ./leaks { Kind }
import ./ledger { Ledger }
import ./meter { Steps }
import ./rates { Rate }

// The two things that are watched for, and that can begin and stop.
pub table Symptom | kind: Kind {
  steady_flow     | :trickle
  fills           | :refill
}

// A leak has just the water in its own `layer`. `layers` gives each step's, as in layers.stet.
pub data Watch { symptom: Symptom, layers: [Int], layer: Int }

// The watch for the leak that has these steps.
pub fn Watch.new(symptom: Symptom, layers: [Int], steps: Steps) -> Watch {
  Watch { symptom, layers, layer: layers[steps.from] }
}

pub fn Watch.is_hidden(self, step: Int) -> Bool { @layers[step] > @layer }

// The leak's water in these steps, over the time in which it could have been seen.
pub fn Watch.rate_in(self, ledger: Ledger, steps: Steps) -> Rate {
  account = @symptom.kind.account
  Rate.over(ledger.meter, [steps], step => {
    entry = ledger.entries[step]
    if not entry.permits(account) or @is_hidden(step) { return none }
    if @layers[step] == @layer { entry.share(account) } else { 0 }
  })
}

pub fn Watch.seconds_in(self, ledger: Ledger, steps: Steps) -> Int {
  @rate_in(ledger, steps).seconds
}

// The last of these steps, as far back as it takes to make up so many seconds that were
// measured and not hidden.
pub fn Watch.last_of(self, ledger: Ledger, steps: Steps, seconds: Int) -> Steps {
  var from = steps.to, lately = 0
  while from > steps.from and lately < seconds {
    from -= 1
    if @is_hidden(from) or ledger.meter.is_unmeasured(from) { continue }
    lately += ledger.meter.seconds(from)
  }

  Steps { from, to: steps.to }
}
