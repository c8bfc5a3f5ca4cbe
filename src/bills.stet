// Shows a tab, with each diner's bill.
import error
import json { Json }
import server/http { Request }
import server/verbs { Verbs }
import ./accounts { Waiter }
import ./state { database, State }
import ./tabs

pub fn add_routes(edit router: http.Router<Text>) { router.read("GET /tabs/:id", show_tab) }

pub data Bill { diner: Text, name: Text, table: Text }
pub data JoinedTab { id: Text, table: Text }
pub data TabView is Json { id: Text, table: Text, joined: List<JoinedTab>, bills: List<Bill> }

// The id of a tab that has been joined to another shows that one.
fn show_tab(_: Waiter, request: Request, id: Str) -> TabView {
  database.read(request, state => view(state, error.found(state.tabs.get(id)).main))
}

pub fn view(state: State, main: Str) -> TabView {
  others = tabs.joined(state, main).filter(id => id != main)
  TabView {
    id: main,
    table: state.tab(main).table,
    joined: others.map(id => JoinedTab { id, table: state.tab(id).table }),
    bills: tabs.diners_on(state, main).map(diner => bill(state, diner)),
  }
}

fn bill(state: State, id: Str) -> Bill {
  diner = state.diner(id)
  Bill { diner: id, name: diner.name, table: state.tab(diner.tab).table }
}
