// The routes that show how far the chain has got.
import server/db { Page, Tx }
import server/http { SignedIn }
import server/owned
import server/verbs { Verbs }
import ./access
import ./chain { Head }
import ./ledger { Gap }

pub fn add_routes(edit router: http.Router<Text>) {
  router.with(access.people_and_nodes, group => {
    group.query("GET /head", show_head)
    group.read("GET /gaps", list_gaps)
  })
}

fn show_head(_: SignedIn<Text>, edit tx: Tx) -> Head { ledger.head(edit tx) }

fn list_gaps(_: SignedIn<Text>, paging: owned.Wanted<1_000>) -> Page<Gap> {
  db.page<Gap>(ledger.gaps(), "first", paging.page())
}
