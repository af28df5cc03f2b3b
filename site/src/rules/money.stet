pub type Usd = Decimal(2)

// The upper limit keeps every total far from overflowing.
pub type Price = Usd where 0.00 <= it <= 99_999.99, "must be from 0 to 99,999.99"

// A percentage, such as 8.875.
pub type Percent = Decimal(3)
pub type TaxRate = Percent where 0.000 <= it <= 100.000, "must be from 0 to 100"
