// What payments, credits and write-offs all need in order to find what some diners owe.
import error
import ./changes { Diners }
import ./money { Percent }
import ./state { State }
import ./tabs
import ./tab_specs

// The diners whom the owner names in a credit or a write-off, who all have to exist.
pub fn named_diners(state: State, named: Diners) -> List<Text> {
  claim if succeeds { result == named.map(diner => Text(diner)) }

  if not named.all(diner => state.diners.has(diner)) {
    fail error.conflict("There's no such diner.", code: "unknown_diner")
  }

  named.map(diner => Text(diner))
}

pub fn nothing_owed() -> error.Error { error.conflict("They owe nothing.", code: "nothing_owed") }

pub fn dishes_of(state: State, diners: [Text]) -> List<Text> {
  claim every id: Text { result.count_of(id) <= 1 }
  claim every id: Text {
    result.has(id)
      == (state.dishes.row(id) is some(dish) and any diner in diners { dish.is_billed_to(diner) })
  }

  Set.of(diners.flat_map(diner => dishes_billed_to(state, diner))).keys()
}

fn dishes_billed_to(state: State, diner: Str) -> List<Text> {
  claim every id: Text {
    result.has(id) == (state.dishes.row(id) is some(dish) and dish.is_billed_to(diner))
  }

  state.dishes.all_with_key(it => it.diner, diner).keys()
}

// The discount that each diner gets on the shares that have no money on them yet.
pub fn discounts_for(state: State, diners: [Text], quote: Percent?) -> Map<Text, Percent> {
  claim every diner: Text { result.has(diner) == diners.has(diner) }
  claim every diner, percent in result {
    percent == (quote else tab_specs.discount_of_diner(state, diner))
  }

  Map.of(diners, id => (id, quote else tabs.discount_of_diner(state, id)))
}
