// The ledger says where each step's water went, and keeps the page's rules. The code that looks for
// fixtures and leaks can only ask it to `assign` water, so no guess can break them.
import ./accounts { Account, Shares, account_count }
import ./house { House, is_covered }
import ./meter { Meter, Steps }
import ./runaway_limits { facts_of, may_be_runaway, must_be_runaway }
import ./runaways { Runaway, find_runaways }

// One step's water.
pub type Entry {
  pub readonly volume: Int,
  pub readonly is_gap: Bool,
  pub readonly is_watering: Bool,
  pub readonly is_vacant: Bool,
  pub readonly is_runaway: Bool,
  pub readonly shares: Shares,
}
  claim @shares.sum() == @volume
  claim every share in @shares { share >= 0 }
  claim @shares[Int(Account.gap)] == if @is_gap { @volume } else { 0 }
  claim if @is_watering { @shares[Int(Account.trickle)] == 0 }
  claim if not @is_watering { @shares[Int(Account.garden)] == 0 }
  claim if @is_watering or not @is_vacant { @shares[Int(Account.refill)] == 0 }
  claim if @is_runaway { @shares[Int(Account.empty_house)] == 0 }
  claim if @is_runaway { @is_vacant and not @is_gap and not @is_watering }
  claim if @is_runaway {
    every account: Account { account.group != :fixture or @shares[Int(account)] == 0 }
  }

fn Entry.new(
  volume: Int,
  is_gap: Bool,
  is_watering: Bool,
  is_vacant: Bool,
  is_runaway: Bool = false,
) -> Entry {
  require volume >= 0
  proved require if is_runaway { is_vacant and not is_gap and not is_watering }

  var shares: Shares = [0; account_count]
  shares[Int(if is_gap { Account.gap } else { Account.unexplained })] = volume
  Entry { volume, is_gap, is_watering, is_vacant, is_runaway, shares }
}

pub fn Entry.share(self, account: Account) -> Int { @shares[Int(account)] }

pub fn Entry.permits(self, account: Account) -> Bool {
  match account {
    :empty_house | :unexplained | :gap => false
    :trickle => not @is_gap and not @is_watering
    :refill => @is_unattended()
    :garden => not @is_gap and not @is_runaway and @is_watering
    else => not @is_gap and not @is_runaway
  }
}

fn Entry.assign(edit self, account: Account, wanted: Int) -> Int {
  if not @permits(account) { return 0 }
  granted = wanted.clamp(0, @share(:unexplained))
  @shares[Int(Account.unexplained)] -= granted
  @shares[Int(account)] += granted
  granted
}

// Whether the house is empty, and its water is neither a gap's nor the garden timer's. Only
// such a step can hold a refill, a runaway or the empty house's water.
pub fn Entry.is_unattended(self) -> Bool { @is_vacant and not @is_gap and not @is_watering }

// The water that's in no trickle, runaway or refill.
fn Entry.rest(self) -> Int { @volume - @share(:trickle) - @share(:refill) }

fn Entry.leave_to_empty_house(edit self) {
  proved require @is_unattended() and (not @is_runaway or @rest() == 0)

  var shares: Shares = [0; account_count]
  shares[Int(Account.trickle)] = @share(:trickle)
  shares[Int(Account.refill)] = @share(:refill)
  shares[Int(Account.empty_house)] = @rest()
  @shares = shares
}

pub type Ledger {
  pub readonly meter: Meter,
  pub readonly house: House,
  pub readonly entries: List<Entry>,
  pub readonly runaways: List<Runaway>,
  // The step in which each refill begins, in order.
  refill_starts: List<Int> = [],
  pub readonly nobody_comes: Bool = false,
}
  claim @entries.size == @meter.step_count()
  claim every step, entry in @entries { describes(entry, step, @meter, @house) }
  claim has_runaways_marked(@meter, @entries)
  claim every entry in @entries {
    entry.share(:empty_house)
      == if @nobody_comes and entry.is_vacant and not entry.is_gap and not entry.is_watering {
        entry.volume - entry.share(:trickle) - entry.share(:refill)
      } else {
        0
      }
  }

// No plain runaway is missed, and nothing is taken for one that the readings rule out.
spec fn has_runaways_marked(meter: Meter, entries: [Entry]) -> Bool {
  require entries.size < meter.readings.size

  season = facts_of(meter, entries)
  every step, entry in entries {
    if entry.is_runaway {
      may_be_runaway(season, meter.tick, step)
    } else {
      not must_be_runaway(season, step)
    }
  }
}

spec fn describes(entry: Entry, step: Int, meter: Meter, house: House) -> Bool {
  entry.volume == meter.readings[step + 1].total - meter.readings[step].total
    and entry.is_gap == meter.is_gap(step)
    and entry.is_watering == any watering in house.waterings { watering.is_due(meter.span(step)) }
    and entry.is_vacant == house.is_empty_throughout(meter.span(step))
}

// A ledger in which nothing has been explained yet.
pub fn Ledger.new(meter: Meter, house: House) -> Ledger {
  claim result.meter == meter and result.house == house and not result.nobody_comes

  vacant_spans = house.vacant_spans()
  var entries = List<Entry>()
  for step in 0..meter.step_count() {
    span = meter.span(step)
    is_vacant = is_covered(span, vacant_spans)
    entries.push(Entry(meter.volume(step), meter.is_gap(step), house.is_watering(span), is_vacant))
  }

  spec season = facts_of(meter, entries)
  (marked, runaways) = find_runaways(meter, entries)
  for done, step in marked {
    invariant entries.size == meter.readings.size - 1 and facts_of(meter, entries) == season
    invariant every other, entry in entries { entry.is_runaway == marked[..done].has(other) }

    Entry { volume, is_gap, is_watering, is_vacant, .. } = entries[step]
    entries[step] = Entry(volume, is_gap, is_watering, is_vacant, is_runaway: true)
  }

  Ledger { meter, house, entries, runaways }
}

pub fn Ledger.unexplained(self, step: Int) -> Int { @entries[step].share(:unexplained) }

// Whether every milliliter of every runaway has been put down to a leak.
pub spec fn Ledger.has_settled_runaways(self) -> Bool {
  every entry in @entries {
    if entry.is_runaway { entry.share(:trickle) + entry.share(:refill) == entry.volume }
  }
}

// Moves up to `wanted` of a step's unexplained water to an account, and returns how much moved.
pub fn Ledger.assign(edit self, step: Int, account: Account, wanted: Int) -> ignorable Int {
  spec before = old @entries[step]
  claim result
    == if before.permits(account) { wanted.clamp(0, before.share(:unexplained)) } else { 0 }
  claim @entries[step].share(account) == before.share(account) + result
  claim @meter == old @meter and @house == old @house and @nobody_comes == old @nobody_comes

  // Water that has been put down to something stays there.
  claim @entries == (old @entries).with_item_at(step, @entries[step])
  claim every other: Account {
    other == account or other == :unexplained or @entries[step].share(other) == before.share(other)
  }

  claim @entries[step].is_runaway == before.is_runaway
  claim if old @has_settled_runaways() { @has_settled_runaways() }

  @entries[step].assign(account, wanted)
}

// Whoever assigns refills has to give these, since the water alone can't tell two from one.
pub fn Ledger.set_refill_starts(edit self, take starts: List<Int>) { @refill_starts = starts }

pub fn Ledger.count_refills(self, steps: Steps) -> Int {
  @refill_starts.partition_point(it => it < steps.to)
    - @refill_starts.partition_point(it => it < steps.from)
}

// If nobody comes, no fixture is used in the empty house, and so all of its water is a leak. This
// has to come after the search for fixtures, since a use or a cycle may run across midnight.
pub fn Ledger.assume_nobody_comes(edit self) {
  proved require @has_settled_runaways()
  claim @nobody_comes
    and @meter == old @meter
    and @house == old @house
    and @runaways == old @runaways
  claim @has_settled_runaways()
  claim every step, before in old @entries {
    if not before.is_vacant or before.is_gap or before.is_watering { @entries[step] == before }
  }

  claim every step, before in old @entries {
    @entries[step].share(:trickle) == before.share(:trickle)
      and @entries[step].share(:refill) == before.share(:refill)
      and @entries[step].is_runaway == before.is_runaway
  }

  for edit entry in @entries {
    if entry.is_unattended() { entry.leave_to_empty_house() }
  }

  @nobody_comes = true
}

// Where the water between two readings went.
pub fn Ledger.totals(self, steps: Steps) -> Shares {
  require @meter.has(steps)
  spec entries = @entries[steps.from..steps.to]
  claim every i in 0..account_count {
    result[i] == entries.sum(it => it.shares[i]) and result[i] >= 0
  }

  claim result.sum() == @meter.readings[steps.to].total - @meter.readings[steps.from].total

  var totals: Shares = [0; account_count]
  for step in steps.from..steps.to {
    for i in 0..account_count { totals[i] += @entries[step].shares[i] }
  }

  totals
}

pub proof fn watering_is_never_a_leak(ledger: Ledger, step: Int, account: Account) {
  require 0 <= step < ledger.entries.size and account.group == :leak
  require any watering in ledger.house.waterings { watering.is_due(ledger.meter.span(step)) }
  claim ledger.entries[step].share(account) == 0
}

pub proof fn the_garden_keeps_to_its_schedule(ledger: Ledger, step: Int) {
  require 0 <= step < ledger.entries.size and ledger.entries[step].share(:garden) > 0
  claim any watering in ledger.house.waterings { watering.is_due(ledger.meter.span(step)) }
}

pub proof fn a_guests_flush_is_never_a_refill(ledger: Ledger, step: Int, at: Int) {
  require 0 <= step < ledger.entries.size and ledger.meter.span(step).has(at)
  require not ledger.house.is_empty_at(at)
  claim ledger.entries[step].share(:refill) == 0
}

pub proof fn a_guests_water_is_never_the_empty_houses(ledger: Ledger, step: Int, at: Int) {
  require 0 <= step < ledger.entries.size and ledger.meter.span(step).has(at)
  require not ledger.house.is_empty_at(at)
  claim ledger.entries[step].share(:empty_house) == 0
}

pub proof fn a_gap_keeps_all_its_water(ledger: Ledger, step: Int, account: Account) {
  require 0 <= step < ledger.entries.size and ledger.meter.is_gap(step)
  claim ledger.entries[step].share(account)
    == if account == :gap { ledger.meter.volume(step) } else { 0 }
}

pub proof fn unmeasured_time_is_a_gap_with_no_water(ledger: Ledger, step: Int, account: Account) {
  require 0 <= step < ledger.entries.size and ledger.meter.readings[step + 1].wait == :unmeasured
  claim ledger.entries[step].is_gap and ledger.entries[step].share(account) == 0
}

pub proof fn a_runaway_goes_to_no_fixture(ledger: Ledger, step: Int, account: Account) {
  require 0 <= step < ledger.entries.size and ledger.entries[step].is_runaway
  require account.group == :fixture
  claim ledger.entries[step].share(account) == 0
}
