// What waiters can't settle between them, and so goes to the owner.
import json { Json }
import server/http { Request }
import server/verbs { Verbs }
import ./accounts { Owner }
import ./state { database, Matter, Review, Signature, State }
import ./tabs

pub fn add_routes(edit router: http.Router<Text>) { router.read("GET /reviews", list) }

pub fn raise(edit state: State, matter: Matter, subject: Str, raised: Signature) {
  state.reviews.insert(state.reviews.size() + 1, Review { matter, subject, raised })
}

const page_size = 100

data Wanted is http.Query { from: Text = "" }

data ReviewView is Json {
  id: Int,
  matter: Matter,
  subject: Text,
  dish_name: Text?,
  tabs: List<Text>,
  raised: Signature,
}

data Reviews is Json { reviews: List<ReviewView>, next: Text? }

fn list(_: Owner, request: Request, wanted: Wanted) -> Reviews {
  database.read(request, state => {
    rows = state.reviews.all()
    page = rows.page(wanted.from, page_size, (id, review) => view(state, id, review))
    Reviews { reviews: page.items, next: page.next }
  })
}

fn view(state: State, id: Int, review: Review) -> ReviewView {
  Review { matter, subject, raised } = review
  dish = state.dish(subject)
  on_tabs = Set.of(dish.shares.map(share => tabs.main_tab_of(state, share.diner))).keys()
  ReviewView { id, matter, subject, dish_name: dish.name, tabs: on_tabs, raised }
}
