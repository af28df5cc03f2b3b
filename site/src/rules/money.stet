pub type Usd = Decimal(2)

// The upper limit keeps every total far from overflowing.
pub type Price = Usd where 0.00 <= it <= 99_999.99, "must be from 0 to 99,999.99"
