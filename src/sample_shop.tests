// The shop that the tests share. Its rates are round, so that prices can be worked out by hand.
import ./presses { Press }
import ./rates { Rates }

// This is the cheaper press for a short run.
pub const digital = Press {
  name: "Digital",
  rates: Rates { setup_cost: 20, sheet_cost: 0.1, pages_per_sheet: 4, batch_size: 25 },
}

// This is the cheaper press for a long run.
pub const offset = Press {
  name: "Offset",
  rates: Rates { setup_cost: 200, sheet_cost: 0.12, pages_per_sheet: 16, batch_size: 250 },
}
