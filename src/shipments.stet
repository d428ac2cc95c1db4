// Staff record a shipment before it leaves, and only send it if that succeeds.
import json { Json }
import server/db { Tx }
import server/http { Created, Staff }
import server/verbs { Verbs }
import ./access
import ./consent { Units }
import ./ledger
import ./views { OrderView }

pub fn add_routes(edit router: http.Router<Text>) {
  // Without a key, a retry would look like a second shipment of the same size. The library only
  // keeps a key for a day, and for one caller, so the ledger keeps it too.
  router.change("POST /orders/:id/lines/:number/shipments", ship, key: :required)
}

data NewShipment is Json { units: Units }
data Headers is http.Header { idempotency_key: Text }

fn ship(
  staff: Staff<Text>,
  edit tx: Tx,
  id: Int,
  number: Int,
  new: NewShipment,
  headers: Headers,
) -> Created<OrderView> {
  reach = access.as_staff(staff)
  ledger.act(edit tx, reach, id, number, :ship(new.units), headers.idempotency_key)
  Created(views.order(edit tx, reach, id))
}
