// Staff record a shipment before it leaves, and only send it if that succeeds.
import json { Json }
import server/db { Tx }
import server/http { Created, Staff }
import server/verbs { Verbs }
import ./access
import ./consent { Units }
import ./ledger
import ./views { OrderView }

pub fn add_routes(edit router: http.Router<Text>) {
  // Without a key, a retry would look like a second shipment of the same size.
  router.change("POST /orders/:id/lines/:number/shipments", ship, key: :required)
}

data NewShipment is Json { units: Units }

fn ship(
  staff: Staff<Text>,
  edit tx: Tx,
  id: Int,
  number: Int,
  new: NewShipment,
) -> Created<OrderView> {
  reach = access.as_staff(staff)
  ledger.act(edit tx, reach, id, number, :ship(new.units))
  Created(views.order(edit tx, reach, id))
}
