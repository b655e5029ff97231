// Amounts of money, which are whole cents everywhere but in text.

pub module

// The most that a basket or a piece can come to, $40 million. The flow solver counts in 32 bits.
pub const max_cents = 4_000_000_000

pub type Cents = Int where 0 <= it <= max_cents

// The face value of a voucher or a token.
pub type Denomination = Int where 1 <= it <= max_cents
