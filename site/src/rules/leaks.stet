// Gathers the water that the ledger has put down to leaks into the leaks that the page reports.
import ./accounts { Account }
import ./clock { Span }
import ./layers { layers_of }
import ./leak_claims {
  begins_at_first_use, begins_with_leak, is_in_ledger, lists_all, lost, lost_in, times_held,
}
import ./leak_figures { describe, describe_empty_house }
import ./ledger { Ledger }
import ./meter { Steps }
import ./rates { Rate }
import ./stopping { stops_in }
import ./watch { Symptom, Watch }

pub table Kind | account: Account {
  trickle      | :trickle
  refill       | :refill
  empty_house  | :empty_house
}

// What's known of the runaways that a leak holds.
pub data Nonstop { rate: Rate, is_still_running: Bool }

// It has all of its kind's water in its `parts`, and another leak may have the water between them.
// `watched` counts the seconds of its span in which it could have been seen. A figure that its
// kind doesn't have keeps its default.
pub data Leak {
  kind: Kind,
  parts: List<Steps>,
  nonstop: Nonstop? = none,
  span: Span,
  volume: Int,
  daily_volume: Int? = none,  // This is none if the leak was too brief to tell.
  refill_count: Int = 0,
  watched: Int = 0,
  is_start_known: Bool = false,
  has_stopped: Bool = false,
}

// The leaks, in the order that they began.
pub fn find_leaks(ledger: Ledger) -> List<Leak> {
  claim every leak in result { is_in_ledger(leak, ledger) }
  claim every kind: Kind { lists_all(result, ledger, kind) }

  // So the host is told "No leak found" just if no water at all was put down to one.
  claim result.is_empty() == every entry in ledger.entries {
    every account: Account { account.group != :leak or entry.share(account) == 0 }
  }

  claim every i in 1..result.size { result[i - 1].span.start <= result[i].span.start }
  claim result.count(it => it.kind == :empty_house) <= 1
  claim every leak in result {
    leak.kind != :empty_house or begins_at_first_use(leak, ledger)
  }

  var leaks = List<Leak>()
  for done, kind in Kind.all {
    invariant every leak in leaks { Int(leak.kind) < done }
    invariant every earlier: Kind { Int(earlier) >= done or lists_all(leaks, ledger, earlier) }

    leaks.append(match kind {
      :trickle => leaks_of(ledger, :steady_flow, layers_of(ledger))
      :refill => leaks_of(ledger, :fills, List.filled(ledger.entries.size, 0))
      :empty_house => empty_house_leaks(ledger)
    })
  }

  prove if leaks.first() is some(leak) {
    leak.kind.account.group == :leak
      and ledger.entries[leak.parts[0].from].share(leak.kind.account) > 0
  }

  leaks.sorted_by(it => it.span.start)
}

fn leaks_of(ledger: Ledger, symptom: Symptom, layers: [Int]) -> List<Leak> {
  spec kind = symptom.kind
  claim every leak in result { leak.kind == kind and is_in_ledger(leak, ledger) }
  claim lists_all(result, ledger, kind)

  gathered = gather(ledger, symptom, layers, parts_of(ledger, symptom, layers))
  var leaks = List<Leak>()
  for done, parts in gathered {
    invariant leaks.sum(it => if it.kind == kind { it.volume } else { 0 })
      == gathered[..done].sum(leak => leak.sum(part => lost_in(ledger, kind, part)))
    invariant every step: Int {
      leaks.sum(it => if it.kind == kind { times_held(it.parts, step) } else { 0 })
        == gathered[..done].sum(leak => times_held(leak, step))
    }

    leaks.push(describe(ledger, Watch(symptom, layers, parts[0]), parts))
  }

  leaks
}

// There's just one, however many vacancies it's in, or none if it has no water.
fn empty_house_leaks(ledger: Ledger) -> List<Leak> {
  claim result.size <= 1 and lists_all(result, ledger, :empty_house)
  claim every leak in result {
    leak.kind == :empty_house and is_in_ledger(leak, ledger) and begins_at_first_use(leak, ledger)
  }

  from = ledger.entries.find_where(it => it.share(:empty_house) > 0) else return []
  last =
    ledger.entries.find_last_where(it => it.share(:empty_house) > 0) else panic("there's a first")
  steps = Steps { from, to: last + 1 }

  // None of its water lies outside those steps.
  prove every entry in ledger.entries[..from] { entry.share(:empty_house) == 0 }
  prove every entry in ledger.entries[last + 1..] { entry.share(:empty_house) == 0 }
  prove lost(ledger.entries[..from], :empty_house) == 0
  prove lost(ledger.entries[last + 1..], :empty_house) == 0
  [describe_empty_house(ledger, steps)]
}

// Cuts up a kind's water wherever it stops, or passes from one layer to another.
fn parts_of(ledger: Ledger, symptom: Symptom, layers: [Int]) -> List<Steps> {
  spec kind = symptom.kind
  claim every part in result { begins_with_leak(ledger, kind, part) }
  claim result.sum(part => lost_in(ledger, kind, part)) == lost(ledger.entries, kind)
  claim every step, entry in ledger.entries {
    entry.share(kind.account) == 0 or times_held(result, step) == 1
  }

  var parts = List<Steps>()
  for step, entry in ledger.entries {
    invariant every part in parts { begins_with_leak(ledger, kind, part) and part.to <= step }
    invariant parts.sum(part => lost_in(ledger, kind, part)) == lost(ledger.entries[..step], kind)
    invariant if parts.last() is some(last) { lost(ledger.entries[last.to..step], kind) == 0 }

    if entry.share(symptom.kind.account) == 0 { continue }
    if parts.last() is some(last) and carries_on(ledger, Watch(symptom, layers, last), last, step) {
      parts[parts.size - 1].to = step + 1
    } else {
      parts.push(Steps.one(step))
    }
  }

  parts
}

// Puts together the parts of each leak.
fn gather(ledger: Ledger, symptom: Symptom, layers: [Int], parts: [Steps]) -> List<List<Steps>> {
  spec kind = symptom.kind
  claim every leak in result {
    leak.size > 0 and every part in leak { parts.has(part) }
  }

  claim result.sum(leak => leak.sum(part => lost_in(ledger, kind, part)))
    == parts.sum(part => lost_in(ledger, kind, part))
  claim every step: Int {
    result.sum(leak => times_held(leak, step)) == times_held(parts, step)
  }

  var leaks = List<List<Steps>>()
  for done, part in parts {
    invariant leaks.sum(leak => leak.sum(it => lost_in(ledger, kind, it)))
      == parts[..done].sum(it => lost_in(ledger, kind, it))
    invariant every step: Int {
      leaks.sum(leak => times_held(leak, step)) == times_held(parts[..done], step)
    }

    watch = Watch(symptom, layers, part)
    if leaks.find_last_where(it => layers[it[0].from] == watch.layer) is some(i)
        and carries_on(ledger, watch, leaks[i][leaks[i].size - 1], part.from) {
      leaks[i].push(part)
    } else {
      leaks.push([part])
    }
  }

  leaks
}

fn carries_on(ledger: Ledger, watch: Watch, last: Steps, step: Int) -> Bool {
  watch.layers[step] == watch.layer and not stops_in(ledger, watch, last, step)
}

// The leaks that lost any water in these steps.
pub fn seen_in(leaks: [Leak], ledger: Ledger, steps: Steps) -> List<Leak> {
  claim every leak: Leak {
    result.has(leak)
      == (leaks.has(leak) and any step, entry in ledger.entries {
        steps.has(step)
          and (any part in leak.parts { part.has(step) })
          and entry.share(leak.kind.account) > 0
      })
  }

  leaks.filter(leak => leak.parts.any(part => {
    (from, to) = (max(steps.from, part.from), min(steps.to, part.to))
    from < to and ledger.entries[from..to].any(it => it.share(leak.kind.account) > 0)
  }))
}
