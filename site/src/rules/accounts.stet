// Every milliliter that passes the meter is put down to exactly one account.

pub type Group = fixture | leak | remainder

pub table Account | label: Str         | group: Group {
  trickle         | "Steady trickle"   | :leak
  refill          | "Toilet refilling" | :leak
  garden          | "Garden watering"  | :fixture
  shower          | "Shower"           | :fixture
  washer          | "Washing machine"  | :fixture
  dishwasher      | "Dishwasher"       | :fixture
  toilet          | "Toilet"           | :fixture
  tap             | "Tap"              | :fixture
  unexplained     | "Unexplained"      | :remainder
  gap             | "Gap in readings"  | :remainder
}

// Milliliters for each account, in the table's order.
pub type Shares = [Int; 10]
