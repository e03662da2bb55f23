// How amounts are written, so that every screen agrees.
import locale
import ../../share/money { FineUsd, Usd }

pub fn dollars(amount: Usd) -> Text { locale.money(amount, "USD") }
pub fn fine_dollars(amount: FineUsd) -> Text { locale.money(amount, "USD", decimals: 3) }
