// What waiters can't settle between them, and so goes to the owner.
import error
import json { Json }
import server/http { Request, Response }
import server/verbs { Verbs }
import ./accounts { Owner }
import ./changes { Diners }
import ./orders
import ./payments
import ./rules
import ./state {
  database, owner_role, Decision, LargeDiscount, Matter, Review, ReviewStatus, Ruling, Signature,
  State,
}
import ./tabs

pub fn add_routes(edit router: http.Router<Text>) {
  router.read("GET /reviews", list)

  // A credit may take as long as a payment.
  router.with(http.Options { cpu: 2s }, group => group.write("POST /reviews/:id", post_decision))
}

pub fn raise(
  edit state: State,
  matter: Matter,
  subject: Str,
  raised: Signature,
  held: Size = 0,
  large_discount: LargeDiscount? = none,
) {
  review = Review { matter, subject, held, raised, large_discount }
  state.reviews.insert(state.reviews.size() + 1, review)
}

// Whether the owner has one more review than in `was`, which is open and says this.
pub spec fn has_raised(state: State, was: State, matter: Matter, subject: Str, held: Int) -> Bool {
  id = was.reviews.size() + 1
  was.reviews.row(id) is none
    and state.reviews.differs_only_at(was.reviews, id)
    and state.reviews.row(id) is some(review)
    and review.matter == matter
    and review.subject == subject
    and review.held == held
    and review.ruling is none
}

// The large discount in the latest review, if that's open, new since `was` and about this change.
pub spec fn reported(state: State, was: State, change: Str) -> LargeDiscount? {
  if state.reviews.size() <= was.reviews.size() { return none }
  review = try state.reviews.row(state.reviews.size())
  if review.subject != change or review.held != 0 or review.ruling is not none { return none }
  review.large_discount
}

// Whether that review names this diner.
pub spec fn reports(state: State, was: State, change: Str, diner: Text) -> Bool {
  reported(state, was, change) is some(given) and given.diners.has(diner)
}

// `diners` says who gets a credit.
pub data Answer is Json { decision: Decision, diners: Diners? = none }

table suits(matter: Matter, decision: Decision) -> Bool {
  :cooked_then_canceled                    | :remove or :charge          => true
  :canceled_then_cooked or :large_discount | :acknowledge                => true
  :paid_then_canceled or :double_payment   | :refund or :credit or :keep => true
  _                                        | _                           => false
}

// A decision is final. The same one may be sent again, as after a lost reply, and does nothing.
pub fn decide(edit state: State, id: Int, answer: Answer, signed: Signature) -> Review {
  claim if succeeds { rules.keeps_money(state, old state) }
  claim if (old state).reviews.row(id) is some(was) and was.ruling is none {
    // Any answer that suits the matter is taken, except for a credit to diners who owe nothing.
    (succeeds
        or not suits(was.matter, answer.decision)
        or answer.decision is :credit
        or answer.diners is not none)
      and if succeeds {
        suits(was.matter, answer.decision)
          and state.reviews.row(id)?.ruling?.decision == answer.decision
          and is_carried_out(state, old state, was.subject, answer.decision)
      }
  } else {
    identical(state, old state)
  }

  Answer { decision, diners } = answer
  error.check(
    (decision is :credit) == (diners is not none),
    "Send diners with a credit, and only then.",
  )

  var review = error.found(state.reviews.get(id))
  if review.ruling is some(earlier) {
    if earlier.decision == decision and earlier.diners == diners { return review }
    fail error.conflict("That has already been decided.", code: "already_decided")
  }

  if not suits(review.matter, decision) {
    fail error.conflict("That's no answer to {review.matter}.", code: "wrong_decision")
  }

  match decision {
    :remove | :charge => orders.settle(edit state, review.subject, decision is :charge, signed)
    :credit => {
      to = diners else panic("that was checked above")
      payments.credit(edit state, id, review.held, to, signed)
    }
    :acknowledge | :refund | :keep => {}  // These happen outside the service, which notes them.
  }

  review.ruling = Ruling { decision, diners, signed }
  state.reviews.put(id, review)
  review
}

spec fn is_carried_out(state: State, was: State, subject: Str, decision: Decision) -> Bool {
  standing = state.dishes.row(subject)?.standing
  match decision {
    :remove => standing == :canceled and state.dishes.differs_only_at(was.dishes, subject)
    :charge => standing == :upheld and state.dishes.differs_only_at(was.dishes, subject)
    :acknowledge | :refund | :keep => identical(state.dishes, was.dishes)
    :credit => true  // The rules about money cover this.
  }
}

fn post_decision(owner: Owner, request: Request, id: Int, answer: Answer) -> Response {
  database.write(request, owner, (state, tx) => {
    // The route has checked this already, but the rules' proofs only see what's inside the change.
    if tx.role < owner_role { fail error.forbidden() }
    review = decide(edit state, id, answer, accounts.signature(tx))
    http.json_of(200, view(state, id, review))
  })
}

const page_size = 100

data Wanted is http.Query { status: ReviewStatus = :open, from: Text = "" }

data ReviewView is Json {
  id: Int,
  matter: Matter,
  subject: Text,
  dish_name: Text?,
  held: Int,
  percent: Int?,
  diners: List<Text>,
  tabs: List<Text>,
  raised: Signature,
  ruling: Ruling?,
}

data Reviews is Json { reviews: List<ReviewView>, next: Text? }

fn list(_: Owner, request: Request, wanted: Wanted) -> Reviews {
  database.read(request, state => {
    rows = state.reviews.all_with_key(it => it.status, wanted.status.name)
    page = rows.page(wanted.from, page_size, (id, review) => view(state, id, review))
    Reviews { reviews: page.items, next: page.next }
  })
}

fn view(state: State, id: Int, review: Review) -> ReviewView {
  Review { matter, subject, held, raised, ruling, large_discount } = review
  dish = if matter is :double_payment | :large_discount { none } else { some(state.dish(subject)) }
  diners = dish?.shares.map(share => share.diner)
    else large_discount?.diners
    else state.receipts.get(subject)?.diners
    else panic("receipts are never removed")

  on_tabs: List<Text> = if large_discount?.tab is some(tab) {
    [state.tab(tab).main]
  } else {
    seated = diners.filter(diner => state.diners.has(diner))  // A receipt may name others too.
    Set.of(seated.map(diner => tabs.main_of_diner(state, diner))).keys()
  }

  ReviewView {
    id,
    matter,
    subject,
    dish_name: dish?.name,
    held,
    percent: large_discount?.percent,
    diners,
    tabs: on_tabs,
    raised,
    ruling,
  }
}
