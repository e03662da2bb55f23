pub type Usd = Decimal(2)

// A sheet may cost a fraction of a cent, so its price has a third decimal place.
pub type FineUsd = Decimal(3)

pub fn round_up(amount: FineUsd) -> Usd { Usd.units(amount.units.ceil_div(10)) }
