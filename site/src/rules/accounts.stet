// Every milliliter that passes the meter is put down to exactly one account.

pub type Group = fixture | leak | remainder

pub table Account | label: Str         | group: Group {
  trickle         | "Steady trickle"   | :leak
  refill          | "Toilet refilling" | :leak
  garden          | "Garden watering"  | :fixture
  shower          | "Shower"           | :fixture
  washer          | "Washing machine"  | :fixture
  dishwasher      | "Dishwasher"       | :fixture
  toilet          | "Toilet"           | :fixture
  tap             | "Tap"              | :fixture
  empty_house     | "Empty house"      | :leak
  unexplained     | "Unexplained"      | :remainder
  gap             | "Gap in readings"  | :remainder
}

pub const account_count = 11

// Milliliters for each account, in the table's order.
pub type Shares = [Int; account_count]
