// Compares the gateway's times. Its clock may step either way, so any two Ints can be compared.

// A time, or a time with a wait added to it.
pub type Deadline = i128 where -(1 << 64) <= it <= 1 << 64

// No deadline is later than this.
pub const end_of_time: Deadline = 1 << 64

// Returns true if the two times are less than `span` apart, in either order.
pub fn is_within(span: Int, a: Int, b: Int) -> Bool { (i128(a) - i128(b)).abs() < span }

expect is_within(10, 0, 9) and is_within(10, 9, 0)
expect not is_within(10, 0, 10) and not is_within(10, 10, 0)
expect not is_within(Int.max_value(), Int.min_value(), Int.max_value())
