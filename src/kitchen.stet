// The kitchen's feed of numbered tickets, and its word that a dish is cooked.
import error
import json { Json }
import time { Timestamp }
import server/http { Request, Response }
import server/verbs { Verbs }
import ./accounts { Cook }
import ./dish { Dish }
import ./reviews
import ./state { database, News, Signature, State, Ticket }

pub fn add_routes(edit router: http.Router<Text>) {
  router.read("GET /kitchen", list_tickets)
  router.write("POST /dishes/:id/cooked", report_cooked)
}

// Adds a ticket if there's something about this dish that the kitchen hasn't heard.
pub fn announce(edit state: State, id: Str) {
  dish = state.dishes.get(id) else return  // Its order was refused.
  news = news_of(dish, is_known: state.has_ticket(id, :new)) else return
  if not state.has_ticket(id, news) {
    state.tickets.insert(state.tickets.size() + 1, Ticket { dish: id, news })
  }
}

fn news_of(dish: Dish, is_known: Bool) -> News? {
  if dish.standing is not :canceled { return :new }
  if is_known and not dish.is_cooked { :canceled } else { none }
}

const page_size = 200

data Position is http.Query { after: Size = 0 }

data TicketView {
  number: Int,
  news: News,
  dish: Text,
  name: Text,
  note: Text?,
  tables: List<Text>,
  is_cooked: Bool,
  ordered_at: Timestamp,  // Unlike a Moment, this is written without a fraction that's 0.
  is_closed: Bool,
}

// `next` is what to send as `after` the next time.
data Feed is Json { tickets: List<TicketView>, next: Int }

// Reading takes nothing away, so a reply that's lost loses no ticket.
fn list_tickets(_: Cook, request: Request, position: Position) -> Feed {
  database.read(request, state => {
    // After a restore from a backup, a screen that's ahead would silently miss the next tickets.
    if position.after > state.tickets.size() {
      fail error.conflict("There's no such ticket yet.", code: "ahead_of_feed")
    }

    rows = state.tickets.all().after(position.after).limit(page_size).to_list()
    tickets = rows.map(((number, ticket)) => view(state, number, ticket))
    Feed { next: position.after + tickets.size, tickets }
  })
}

// The tables and tabs are where the dish's diners are now, and not where they ordered it.
fn view(state: State, number: Int, ticket: Ticket) -> TicketView {
  dish = state.dish(ticket.dish)
  seats = dish.shares.map(share => state.tab(state.diner(share.diner).tab))
  TicketView {
    number,
    news: ticket.news,
    dish: ticket.dish,
    name: dish.name,
    note: dish.note,
    tables: Set.of(seats.map(tab => Text(tab.table))).keys(),
    is_cooked: dish.is_cooked,
    ordered_at: Timestamp.of(state.time_of(ticket.dish)),  // See `Dish.ordered_at`.
    is_closed: seats.all(tab => not state.tab(tab.main).is_open),
  }
}

fn report_cooked(cook: Cook, request: Request, id: Str) -> Response {
  database.write(request, cook, (state, tx) => {
    mark_cooked(edit state, id, accounts.signature(tx))
    http.empty(204)
  })
}

pub fn mark_cooked(edit state: State, id: Str, signature: Signature) {
  if not state.has_ticket(id, :new) { fail error.not_found() }
  var dish = state.dish(id)
  if dish.is_cooked { return }

  // The cook hadn't seen the cancellation yet. The guest isn't charged, but food was wasted.
  if dish.standing is :canceled {
    reviews.raise(edit state, :canceled_then_cooked, id, signature)
  }

  dish.cook()
  state.dishes.put(id, dish)
}
