// Staff record a shipment before it leaves, and only send it if that succeeds.
import error
import json { Json }
import server/db { Tx }
import server/http { Created, Reply, Staff }
import server/repeats { SavedResponse }
import server/verbs { Verbs }
import ./access
import ./consent { Units }
import ./ledger
import ./views

pub fn add_routes(edit router: http.Router<Text>) {
  // The library would take a key for only one request, and a parcel may hold several lines.
  router.change("POST /orders/:id/lines/:number/shipments", ship, key: :ignored)
}

data NewShipment is Json { units: Units }

fn ship(
  staff: Staff<Text>,
  edit tx: Tx,
  id: Int,
  number: Int,
  new: NewShipment,
  request: http.Request,
  body: http.Body,
) -> http.Response {
  (reach, parcel) = (access.as_staff(staff), parcel_key(request))
  whose = "{staff.id} on line {number} of order {id}"
  key = repeats.key(request, whose, parcel, compared: (request.target(), body.bytes))
  replying_once(edit tx, key, same => {
    ledger.ship(edit same, reach, id, number, new.units, parcel)
    Created(views.order(edit same, reach, id)).respond()
  })
}

// Without a key, a retry would look like a second shipment of the same size.
fn parcel_key(request: http.Request) -> Text {
  repeats.require_key(request)
  request.header("idempotency-key") else panic("it has a key")
}

// Does the work and keeps its reply, or else returns the one that's kept for this key. That only
// lasts for a day, and for one caller, so the ledger keeps a parcel's key too.
fn replying_once(
  edit tx: Tx,
  key: repeats.Key,
  work: fn(edit Tx) -> http.Response fails error.Error,
) -> http.Response {
  match tx.claim_key(key) {
    :first | :lapsed => {}
    :same(kept) => return json.decode<SavedResponse>(kept.text()).replay()
    :different(refusal) => fail refusal
    :running => fail repeats.still_running()
    :unsettled => fail repeats.unsettled()
  }

  reply = work(edit tx)
  tx.remember(json.encode(SavedResponse.of(reply)))
  reply
}
