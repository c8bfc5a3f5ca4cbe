// The rows for tabs, their diners and the kitchen's tickets. A dish's row is in dish.stet.
part of state

// A tab that's joined to another keeps its id and its diners, but is billed on its `main` tab. That
// one is never joined itself, so there's no chain to follow. Only a main tab has a discount, or
// can be open.
pub data Tab {
  table: Name,
  main: Text,
  discount: Discount? = none,
  is_open: Bool = true,
  last_edit: Stamp? = none,  // The latest of the changes that open a tab, or keep it open.
}

pub data Discount { percent: Percent, set: Stamp }
pub data TabIndexes { main: store.Index<Text>, open: store.Index<Text> }

pub TabIndexes is store.Indexes<Text, Tab> {
  fn add_keys(edit self, id: Text, tab: Tab) {
    @main.add(tab.main)
    if tab.is_open { @open.add(id) }
  }
}

// `tab` is where the diner sits, which may have been joined to another.
pub data Diner { name: Name, tab: Text, number: Int, moved: Stamp? = none }
pub data DinerIndexes { tab: store.Index<Text> }

pub DinerIndexes is store.Indexes<Text, Diner> {
  fn add_keys(edit self, _id: Text, diner: Diner) { @tab.add(diner.tab) }
}

pub data DishIndexes { diner: store.Index<Text> }

pub DishIndexes is store.Indexes<Text, Dish> {
  fn add_keys(edit self, _id: Text, dish: Dish) {
    claim every diner: Text {
      @diner.has(diner) == ((old @diner).has(diner) or dish.is_billed_to(diner))
    }

    if dish.standing is :canceled { return }  // It's on nobody's bill.
    for share in dish.shares { @diner.add(share.diner) }
  }
}

pub type News = new | canceled
pub data Ticket { dish: Text, news: News }
pub data TicketIndexes { about: store.Index<(Text, Text)> }

pub TicketIndexes is store.Indexes<Int, Ticket> {
  // The key is unique, so the kitchen can't be told the same thing twice.
  fn add_keys(edit self, _number: Int, ticket: Ticket) {
    @about.add_unique((ticket.dish, ticket.news.name))
  }
}
