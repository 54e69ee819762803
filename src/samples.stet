// What a logger writes down.

pub type Millivolts = Decimal(3)

// The time counts from whatever start the logger uses.
pub data Sample { time: Duration, potential: Millivolts }
