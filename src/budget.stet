// The problems are NP-complete, so a search gives up after it has made a given number of rows.
pub data Budget { rows_left: Size }
pub data OutOfEffort {}

pub fn Budget.spend(edit self, rows: Size) {
  if rows > @rows_left { fail OutOfEffort {} }
  @rows_left -= rows
}

// A row with hundreds of numbers is much more work, so each 64 of them count as one.
pub fn Budget.spend_wide(edit self, rows: Size, length: Size) { @spend(rows * (length / 64 + 1)) }
