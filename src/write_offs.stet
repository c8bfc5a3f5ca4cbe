// Lets the owner write off what guests owe, so that a walk-out's tab can close.
import error
import json { Json }
import server/http { Request, Response }
import server/verbs { Verbs }
import ./accounts { Owner }
import ./bills
import ./changes { Diners, Id }
import ./debts
import ./dish { Dish, Share }
import ./state { database, owner_role, Reason, State, WriteOff }

pub fn add_routes(edit router: http.Router<Text>) {
  // A write-off may reach as many dishes as a payment.
  router.with(http.Options { cpu: 2s }, group => group.write("POST /write_offs", post_write_off))
}

data Wanted is Json { id: Id, diners: Diners, reason: Reason }

fn post_write_off(owner: Owner, request: Request, wanted: Wanted) -> Response {
  database.write(request, owner, (state, tx) => {
    // The route has checked this already, but the rules' proofs only see what's inside the change.
    if tx.role < owner_role { fail error.forbidden() }
    http.json_of(200, write_off(edit state, wanted))
  })
}

// The same one may be sent again, as after a lost reply, and does nothing.
fn write_off(edit state: State, wanted: Wanted) -> WriteOff {
  // It changes no receipt, tab or review.
  claim identical(state, State { ..old state, dishes: state.dishes, write_offs: state.write_offs })

  // A new one takes just what its diners owed off their bills, and says how much that was.
  claim if succeeds and (old state).write_offs.rows_with(it => it.id, wanted.id).size() == 0 {
    diners = wanted.diners.map(diner => Text(diner))
    result.amount == debts.dishes_of(old state, diners).sum(id => owed_for(old state, diners, id))
      and every id: Text { is_done(old state, diners, id, state.dishes.row(id)) }
  }

  claim if (old state).write_offs.rows_with(it => it.id, wanted.id).size() > 0 {
    identical(state, old state)
  }

  Wanted { id, diners, reason } = wanted
  if state.write_offs.find(it => it.id, id) is some((_, earlier)) {
    if earlier.diners == diners and earlier.reason == reason { return earlier }
    fail error.conflict("Another write-off has that id.", code: "id_reused")
  }

  amount = write_off_shares(edit state, debts.named_diners(state, diners))
  if amount == 0 { fail debts.nothing_owed() }

  done = WriteOff { id, diners, reason, amount }
  state.write_offs.insert(state.write_offs.size() + 1, done)
  done
}

// Writes off each share on which these diners owe something, and returns how much they owed.
fn write_off_shares(edit state: State, diners: [Text]) -> Int {
  claim identical(state, State { ..old state, dishes: state.dishes })
  claim every id: Text { is_done(old state, diners, id, state.dishes.row(id)) }
  claim result == debts.dishes_of(old state, diners).sum(id => owed_for(old state, diners, id))

  discounts = debts.discounts_for(state, diners, quote: none)
  dishes = debts.dishes_of(state, diners)
  var amount = 0
  for done, id in dishes {
    invariant amount == dishes[..done].sum(other => owed_for(old state, diners, other))
    invariant every other: Text {
      if dishes[..done].has(other) {
        is_done(old state, diners, other, state.dishes.row(other))
      } else {
        identical(state.dishes.row(other), (old state).dishes.row(other))
      }
    }

    var dish = state.dish(id), owed = 0
    spec was = dish
    prove not dishes[..done].has(id)
    prove identical((old state).dishes.row(id), some(was))
    for position in 0..dish.shares.size {
      invariant dish.follows(was)
        and dish.standing == was.standing
        and dish.is_cooked == was.is_cooked
      invariant dish.shares.size == was.shares.size
      invariant every i, share in was.shares {
        dish.shares[i]
          == if i < position { written_off(old state, diners, was, share) } else { share }
      }

      invariant owed == was.shares[..position].sum(share => debt(old state, diners, was, share))
      invariant owed >= 0 and (owed > 0 or dish.shares == was.shares)

      discount = discounts.get(dish.shares[position].diner) else continue
      owed += dish.write_off(position, discount)
    }

    prove owed == owed_for(old state, diners, id)
    if owed > 0 { state.dishes.put(id, dish) }
    amount += owed
  }

  amount
}

// What a share's line shows as its balance, if it belongs to one of these diners.
spec fn debt(was: State, diners: [Text], dish: Dish, share: Share) -> Int {
  if diners.has(share.diner) { bills.share_amount(was, dish, share, :balance) } else { 0 }
}

spec fn owed_for(was: State, diners: [Text], id: Str) -> Int {
  dish = was.dishes.row(id) else return 0
  dish.shares.sum(share => debt(was, diners, dish, share))
}

spec fn written_off(was: State, diners: [Text], dish: Dish, share: Share) -> Share {
  Share { ..share, is_written_off: share.is_written_off or debt(was, diners, dish, share) > 0 }
}

// Whether `row` is this dish as it was, except that these diners' debts on it are written off.
spec fn is_done(was: State, diners: [Text], id: Str, row: Dish?) -> Bool {
  earlier = was.dishes.row(id) else return row is none
  row is some(dish)
    and dish.follows(earlier)
    and dish.standing == earlier.standing
    and dish.is_cooked == earlier.is_cooked
    and dish.shares.size == earlier.shares.size
    and every i, share in earlier.shares {
      dish.shares[i] == written_off(was, diners, earlier, share)
    }
}
