// The rows for receipts, write-offs and corrections.
part of state

// `excess` is the part of `amount` that nobody owed. If the owner credited money that a review
// held, there's that review's id in place of a `method`.
pub data Receipt {
  diners: List<Text>,
  amount: Size,
  method: Method? = none,
  from_review: Int? = none,
  received: Signature,
  lines: List<ReceiptLine>,
  excess: Size,

  // These defaults are for the rows that were saved before there were cash-ups.
  number: Int = 0,  // The order of arrival.
  period: Int = 1,  // The number of the cash-up that counts it.
} where (method is none) != (from_review is none)

pub Receipt is Json {
  skip number
  skip period
}

pub Receipt is store.Row

pub data ReceiptLine {
  diner: Text,
  dish: Text,
  name: Text,
  charge: Charge,
  paid: Size,
  still_owed: Int,
}

pub data ReceiptIndexes { diner: store.Index<Text>, period: store.Index<Int> }

pub ReceiptIndexes is store.Indexes<Text, Receipt> {
  fn add_keys(edit self, _id: Text, receipt: Receipt) {
    claim every period: Int {
      @period.has(period)
        == ((old @period).has(period) or (receipt.method is not none and receipt.period == period))
    }

    for diner in receipt.diners { @diner.add(diner) }
    if receipt.method is not none { @period.add(receipt.period) }  // A credit is no payment.
  }
}

pub type Reason = Text where 1 <= it.char_count() <= 200

// `amount` is what the diners owed at the time. Their shares say what's written off now.
pub data WriteOff is Json { id: Id, diners: Diners, reason: Reason, amount: Int }
pub data WriteOffIndexes { id: store.Index<Text> }

pub WriteOffIndexes is store.Indexes<Int, WriteOff> {
  fn add_keys(edit self, _number: Int, write_off: WriteOff) { @id.add_unique(write_off.id) }
}

// `by` and `amount` are the payment's, and `was` is the method that it counted under until then.
pub data Correction is Json {
  id: Id,
  payment: Text,
  method: Method,
  by: Text,
  amount: Int,
  was: Method,
}

pub data CorrectionIndexes { id: store.Index<Text>, payment: store.Index<Text> }

pub CorrectionIndexes is store.Indexes<Int, Correction> {
  fn add_keys(edit self, _number: Int, correction: Correction) {
    @id.add_unique(correction.id)
    @payment.add(correction.payment)
  }
}
