// The rows for cash-ups, and for the canceled dishes that they list.
part of state

// A dish that a `cancel` took straight off the bill. `by` is who first sent that change.
pub data CanceledDish is Json { dish: Text, name: Text, price: Int, by: Text }
pub data CanceledIndexes { dish: store.Index<Text> }

pub CanceledIndexes is store.Indexes<Int, CanceledDish> {
  // The key is unique, so no dish can be listed twice.
  fn add_keys(edit self, _number: Int, canceled: CanceledDish) { @dish.add_unique(canceled.dish) }
}

pub data Sales {
  food: Int = 0,
  discount: Int = 0,
  service: Int = 0,
  total: Int = 0,
  written_off: Int = 0,
}

// The figures for the café's whole history, up to one moment.
pub data Totals {
  sales: Sales = Sales {},
  refunded: Int = 0,
  tips: Int = 0,
  write_off_count: Int = 0,
  correction_count: Int = 0,
  canceled_count: Int = 0,
  owed: Int = 0,
  held: Int = 0,
}

// What one sender took by one method.
pub data Takings { by: Text, method: Method, amount: Int, receipts: List<Text> }

// What happened in one period, and what's `owed` and `held` at its end.
pub data Report is Json {
  number: Int,
  takings: List<Takings>,
  taken: Int,
  late: List<Text>,
  sales: Sales,
  refunded: Int,
  tips: Int,
  write_offs: List<WriteOff>,

  // A report never changes, so one that was saved before these were added doesn't have them.
  corrections: List<Correction>? = none,
  canceled: List<CanceledDish>? = none,
  owed: Int,
  held: Int,
}

// The end of a period. The next report is worked out from its `totals`.
pub data Cashup { id: Id, closed: Signature, report: Report, totals: Totals }
pub data CashupIndexes { id: store.Index<Text> }

pub CashupIndexes is store.Indexes<Int, Cashup> {
  fn add_keys(edit self, _number: Int, cashup: Cashup) { @id.add_unique(cashup.id) }
}
