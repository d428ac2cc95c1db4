// A customer ties an accessory to a delayed gift in the same order. That's consent to wait, so
// nobody else may do it.
import json { Json }
import server/db { Tx }
import server/http { SignedIn }
import server/verbs { Verbs }
import ./access
import ./ledger
import ./no_body { NoBody }
import ./views { OrderView }

pub fn add_routes(edit router: http.Router<Text>) {
  router.change("PUT /orders/:id/lines/:number/gift", tie)
  router.change("DELETE /orders/:id/lines/:number/gift", untie)
}

data Gift is Json { line: Int }

fn tie(caller: SignedIn<Text>, edit tx: Tx, id: Int, number: Int, gift: Gift) -> OrderView {
  reach = access.as_customer(caller)
  ledger.act(edit tx, reach, id, number, :tie(gift.line))
  views.order(edit tx, reach, id)
}

fn untie(caller: SignedIn<Text>, edit tx: Tx, id: Int, number: Int, _: NoBody) -> OrderView {
  reach = access.as_customer(caller)
  ledger.act(edit tx, reach, id, number, :untie)
  views.order(edit tx, reach, id)
}
