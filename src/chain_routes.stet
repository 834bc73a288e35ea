// The routes that show how far the chain has got.
import server/db { Tx }
import server/http { SignedIn }
import server/verbs { Verbs }
import ./access
import ./chain { Head }
import ./ledger

pub fn add_routes(edit router: http.Router<Text>) {
  router.with(access.people_and_nodes, group => group.query("GET /head", show_head))
}

fn show_head(_: SignedIn<Text>, edit tx: Tx) -> Head { ledger.head(edit tx) }
