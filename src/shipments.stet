// Staff record a shipment before it leaves, and only send it if that succeeds.
import json { Json }
import server/db { Tx }
import server/http { Created, Reply, Staff }
import server/repeats { SavedResponse }
import server/verbs { Verbs }
import ./access
import ./consent { Units }
import ./ledger
import ./views

pub fn add_routes(edit router: http.Router<Text>) {
  // The library would take a key for only one request, and a parcel may hold several lines.
  router.change("POST /orders/:id/lines/:number/shipments", ship, key: :ignored)
}

data NewShipment is Json { units: Units }

// Without a key, a retry would look like a second shipment of the same size. Its reply is only kept
// for a day, and for one caller, so the ledger keeps the key too.
fn ship(
  staff: Staff<Text>,
  edit tx: Tx,
  id: Int,
  number: Int,
  new: NewShipment,
  request: http.Request,
  body: http.Body,
) -> http.Response {
  repeats.require_key(request)
  parcel = request.header("idempotency-key") else panic("it has a key")
  whose = "{staff.id} on line {number} of order {id}"
  match tx.claim_key(
    repeats.key(request, whose, parcel, compared: (request.target(), body.bytes))
  ) {
    :first | :lapsed => {}
    :same(kept) => return json.decode<SavedResponse>(kept.text()).replay()
    :different(refusal) => fail refusal
    :running => fail repeats.still_running()
    :unsettled => fail repeats.unsettled()
  }

  reach = access.as_staff(staff)
  ledger.act(edit tx, reach, id, number, :ship(new.units), parcel)
  reply = Created(views.order(edit tx, reach, id)).respond()
  tx.remember(json.encode(SavedResponse.of(reply)))
  reply
}
