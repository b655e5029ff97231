// Amounts of money, which are whole cents everywhere but in text.

pub module

// The most that a basket or a piece can come to, $40 million. The flow solver counts in 32 bits.
pub const max_cents = 4_000_000_000

pub type Cents = Int where 0 <= it <= max_cents

// The face value of a voucher or a token.
pub type Denomination = Int where 1 <= it <= max_cents

type Dollars = Decimal(2)

// Reads an amount such as 4, 4.5 or $4.50. A fraction of a cent is refused, and never rounded.
pub fn read_dollars(text: Str) -> Cents? {
  digits = text.trim_prefix("$")
  if not digits.bytes.all(byte => byte.is_digit() or byte == '.') { return none }
  Cents.of((try Dollars.read(digits)).units)
}

// Writes an amount such as $1,204.50.
pub fn dollars(cents: Int) -> Text { "${Dollars.units(cents).text().with_commas()}" }
