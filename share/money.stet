pub type Usd = Decimal(2)

// A sheet may cost a fraction of a cent, so its price has a third decimal place.
pub type FineUsd = Decimal(3)
