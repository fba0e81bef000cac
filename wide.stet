// Numbers with about twice a float's precision, kept as the sum of two floats.

// `high` is the nearest float to the number.
pub type Wide { pub readonly high: F64, low: F64 }

pub fn Wide.new(x: F64) -> Wide { Wide { high: x, low: 0.0 } }

pub fn Wide.plus(self, other: Wide) -> Wide {
  Wide { high, low } = exact_sum(@high, other.high)
  exact_sum(high, low + (@low + other.low))
}

pub fn Wide.minus(self, other: Wide) -> Wide { @plus(Wide { high: -other.high, low: -other.low }) }

pub fn Wide.times(self, other: Wide) -> Wide {
  high = @high * other.high
  exact_sum(high, @high.mul_add(other.high, -high) + (@high * other.low + @low * other.high))
}

pub fn Wide.over(self, other: Wide) -> Wide {
  high = @high / other.high
  exact_sum(high, @minus(other.times(Wide(high))).high / other.high)
}

// This is Knuth's two-sum, which recovers what rounding took from the sum.
fn exact_sum(a: F64, b: F64) -> Wide {
  high = a + b
  from_b = high - a
  Wide { high, low: (a - (high - from_b)) + (b - from_b) }
}
