// Values that several subjects use, and the function that paints one.

pub const nan = 0.0 / 0.0

// Has a node paint its own input.
pub fn own_value<Value: Copy>(value: Value) -> Value { value }
