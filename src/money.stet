// Amounts of money, which are always whole cents.

// One amount that someone states. The limit of a billion dollars keeps all arithmetic exact.
pub type Cents = Int where 0 <= it <= 100_000_000_000
