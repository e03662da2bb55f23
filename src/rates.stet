// What a press charges. A form shows the message that follows each `where`.
import ../share/money { FineUsd, Usd }

pub type SetupCost = Usd where 0 <= it <= 100_000, "Enter a setup cost from 0 to 100,000."
pub type SheetCost = FineUsd where 0.001 <= it <= 1_000, "Enter a cost from 0.001 to 1,000."
pub type PagesPerSheet = Int where 1 <= it <= 128, "Enter from 1 to 128 pages."
pub type BatchSize = Int where 1 <= it <= 100_000, "Enter from 1 to 100,000 copies."

pub data Rates {
  setup_cost: SetupCost,
  sheet_cost: SheetCost,
  pages_per_sheet: PagesPerSheet,
  batch_size: BatchSize,
}
