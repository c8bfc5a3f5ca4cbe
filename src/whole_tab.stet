// What a whole tab comes to, worked out from its dishes with no bills at all, and the proof that
// its split bills add up to that. None of this runs.
part of bills

import ./tab_specs

pub type Column = food | discount | service | total | paid | written_off | balance

spec fn Sums.amount(self, column: Column) -> Int {
  match column {
    :food => @food
    :discount => @discount
    :service => @service
    :total => @total
    :paid => @paid
    :written_off => @written_off
    :balance => @balance
  }
}

// Goes through every dish in the café, and adds up the shares of whoever is on this tab now.
pub spec fn whole_tab(state: State, main: Str, column: Column) -> Int {
  state.dishes.entries().sum(entry => on_tab(state, entry.1, main, column))
}

// The same for every share in the café, whichever tab it's on.
pub spec fn whole_cafe(state: State, column: Column) -> Int {
  on_dishes(state, state.dishes.contents(), column)
}

spec fn on_dishes(state: State, dishes: SpecMap<Text, Dish>, column: Column) -> Int {
  dishes.entry_list().sum(entry => on_dish(state, entry.value, column))
}

spec fn on_dish(state: State, dish: Dish, column: Column) -> Int {
  dish.shares.sum(share => share_amount(state, dish, share, column))
}

spec fn only_if(is_counted: Bool, amount: Int) -> Int {
  if is_counted { amount } else { 0 }
}

spec fn on_tab(state: State, dish: Dish, main: Str, column: Column) -> Int {
  dish.shares.sum(
    share => only_if(
      tab_specs.main_of_diner(state, share.diner) == main,
      share_amount(state, dish, share, column),
    )
  )
}

pub spec fn share_amount(state: State, dish: Dish, share: Share, column: Column) -> Int {
  if dish.standing is :canceled { return 0 }
  percent = share.paid?.discount else tab_specs.discount_of_diner(state, share.diner)
  Charge { food, discount, service } =
    share.slice.charge(Rates { discount: percent, service: dish.service })
  paid = share.paid?.amount else 0
  match column {
    :food => food
    :discount => discount
    :service => service
    :total => food - discount + service
    :paid => paid
    :written_off => only_if(share.is_written_off, food - discount + service - paid)
    :balance => only_if(not share.is_written_off, food - discount + service - paid)
  }
}

spec fn on_bill(state: State, dish: Dish, diner: Str, column: Column) -> Int {
  dish.shares.sum(share => only_if(share.diner == diner, share_amount(state, dish, share, column)))
}

// Adding up by bill and then by dish is the same as by dish and then by bill.
proof fn bills_add_up(state: State, main: Str, bills: [Bill], column: Column) {
  require every bill in bills { is_right(state, bill) }
  require every diner: Text {
    bills.count(bill => bill.diner == diner) == Int(tab_specs.main_of_diner(state, diner) == main)
  }

  claim bills.sum(bill => bill.sums.amount(column)) == whole_tab(state, main, column)

  spec dishes = state.dishes.entries()
  prove every bill in bills {
    bill.sums.amount(column) == dishes.sum(entry => on_bill(state, entry.1, bill.diner, column))
  } by {
    bill_by_dish(state, bill, column)
  }

  prove every entry in dishes {
    on_tab(state, entry.1, main, column)
      == bills.sum(bill => on_bill(state, entry.1, bill.diner, column))
  } by {
    dish_by_bill(state, entry.1, main, bills, column)
  }

  sum_by_rows_or_columns(
    bills,
    dishes,
    (bill, entry) => on_bill(state, entry.1, bill.diner, column),
    bill => bill.sums.amount(column),
    entry => on_tab(state, entry.1, main, column),
  )
}

proof fn dish_by_bill(state: State, dish: Dish, main: Str, bills: [Bill], column: Column) {
  require every diner: Text {
    bills.count(bill => bill.diner == diner) == Int(tab_specs.main_of_diner(state, diner) == main)
  }

  claim on_tab(state, dish, main, column)
    == bills.sum(bill => on_bill(state, dish, bill.diner, column))

  prove every share in dish.shares {
    bills.sum(bill => only_if(share.diner == bill.diner, share_amount(state, dish, share, column)))
      == only_if(
        tab_specs.main_of_diner(state, share.diner) == main,
        share_amount(state, dish, share, column),
      )
  } by {
    sum_of_repeats(
      bills,
      bill => bill.diner == share.diner,
      share_amount(state, dish, share, column),
    )
  }

  sum_by_rows_or_columns(
    bills,
    dish.shares,
    (bill, share) => only_if(share.diner == bill.diner, share_amount(state, dish, share, column)),
    bill => on_bill(state, dish, bill.diner, column),
    share => only_if(
      tab_specs.main_of_diner(state, share.diner) == main,
      share_amount(state, dish, share, column),
    ),
  )
}

proof fn bill_by_dish(state: State, bill: Bill, column: Column) {
  require is_right(state, bill)
  claim bill.sums.amount(column)
    == state.dishes.entries().sum(entry => on_bill(state, entry.1, bill.diner, column))

  spec dishes = state.dishes.entries()
  prove bill.sums.amount(column) == bill.lines.sum(line => line.sums.amount(column))

  prove every line in bill.lines {
    line.sums.amount(column) == dishes.sum(
      entry => only_if(line.dish == entry.0, on_bill(state, entry.1, bill.diner, column))
    )
  } by {
    line_by_dish(state, bill.diner, line, column)
  }

  prove every entry in dishes {
    on_bill(state, entry.1, bill.diner, column) == bill.lines.sum(
      line => only_if(line.dish == entry.0, on_bill(state, entry.1, bill.diner, column))
    )
  } by {
    // A dish has one line if the diner shares it, and otherwise adds nothing to their bill.
    sum_of_repeats(
      bill.lines,
      line => line.dish == entry.0,
      on_bill(state, entry.1, bill.diner, column),
    )
    prove entry.1.is_billed_to(bill.diner) or on_bill(state, entry.1, bill.diner, column) == 0
  }

  sum_by_rows_or_columns(
    bill.lines,
    dishes,
    (line, entry) => only_if(line.dish == entry.0, on_bill(state, entry.1, bill.diner, column)),
    line => line.sums.amount(column),
    entry => on_bill(state, entry.1, bill.diner, column),
  )
}

proof fn line_by_dish(state: State, diner: Str, line: Line, column: Column) {
  require is_line_of(state, diner, line)
  claim line.sums.amount(column) == state.dishes.entries()
    .sum(entry => only_if(line.dish == entry.0, on_bill(state, entry.1, diner, column)))

  spec dishes = state.dishes.entries()
  if dishes.find_where(entry => entry.0 == line.dish) is some(at) {
    spec dish = dishes[at].1
    sum_of_one(
      dishes,
      at,
      entry => only_if(line.dish == entry.0, on_bill(state, entry.1, diner, column)),
    )

    if dish.shares.find_where(share => share.diner == diner) is some(position) {
      sum_of_one(
        dish.shares,
        position,
        share => only_if(share.diner == diner, share_amount(state, dish, share, column)),
      )
    }
  }
}

proof fn sum_of_repeats<T: Exact>(items: [T], is_counted: fn(T) -> Bool, amount: Int) {
  claim items.sum(item => only_if(is_counted(item), amount)) == items.count(is_counted) * amount
}

proof fn sum_of_one<T: Exact>(items: [T], at: Int, amount: fn(T) -> Int) {
  require 0 <= at < items.size, every i, item in items { i == at or amount(item) == 0 }
  claim items.sum(amount) == amount(items[at])
}
