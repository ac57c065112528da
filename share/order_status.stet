// An order is filled while all its sets are released, and otherwise open, unless it's cancelled.
pub table Status | title: Str {
  open           | "Open"
  filled         | "Filled"
  cancelled      | "Cancelled"
}
