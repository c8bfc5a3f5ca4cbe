// The rows for what the owner has to decide, or has decided.
part of state

pub type Matter =
  | cooked_then_canceled
  | canceled_then_cooked
  | paid_then_canceled
  | double_payment
  | large_discount

// Something for the owner to decide. `subject` is the id of a double payment's receipt, of the
// change that gave a large discount, or else of a dish. `held` is money that was taken, and is on
// no bill.
pub data Review {
  matter: Matter,
  subject: Text,
  held: Size,
  raised: Signature,
  ruling: Ruling? = none,
  large_discount: LargeDiscount? = none,
} where (matter is :large_discount) == (large_discount is not none)

// Who got a large discount. It has a `tab` if it was set on one, or opened one that's empty.
pub data LargeDiscount { percent: Percent, diners: List<Text>, tab: Text? = none }

pub data Ruling { decision: Decision, diners: Diners?, signed: Signature }
pub data ReviewIndexes { status: store.Index<Text>, reported: store.Index<Text> }

pub type Decision = remove | charge | acknowledge | refund | credit | keep

pub type ReviewStatus = open | decided

pub ReviewIndexes is store.Indexes<Int, Review> {
  fn add_keys(edit self, _id: Int, review: Review) {
    status: ReviewStatus = if review.ruling is none { :open } else { :decided }
    @status.add(status.name)

    // The key is unique, so the owner can't be told of the same large discount twice.
    if review.matter is :large_discount { @reported.add_unique(review.subject) }
  }
}
