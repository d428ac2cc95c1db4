import keys
import tasks
import server/scenarios { Reply, wait }
import ./days { date_of }
import ./scene {
  Item, Sale, add_person, allow_pauses, new_product, new_sale, pause_order, place, send_units,
  set_expected, staff, test_keys, try_to_add_product, try_to_place, with_server,
}

with scenarios
with Keys, keys.KeyChecks = test_keys()

test "an order starts with its promised dates, and only its customer and staff see it" {
  with_server(() => {
    (ann, bo) = (add_person("ann"), add_person("bo"))
    train = new_product("train", 4)
    id = place(ann, [Item { product_id: train }, Item { product_id: train, quantity: 1 }]).id

    order = ann.client.get("/orders/{id}")
    expect order.int_at("lines.1.number") == 2 and order.text_at("lines.0.product.sku") == "train"
    expect order.text_at("lines.0.accepted_through") == date_of(9)
    expect order.text_at("lines.0.accepted_by") == "promise"
    expect staff().get("/orders?reference={order.text_at("reference")}").int_at("items.0.id") == id
    expect staff().get("/orders?reference=other").int_at("items.size") == 0

    for other in [bo.client, add_person("bea", "buyer").client] {
      expect other.get("/orders/{id}").status() == 404
      expect other.get("/orders").int_at("items.size") == 0
    }
  })
}

test "a bad order is refused whole, and no order is entered twice" {
  with_server(() => {
    ann = add_person("ann")
    good = Item { product_id: new_product("train", 4) }
    for bad in [
      Item { product_id: 99 },
      Item { ..good, quantity: 0 },
      Item { ..good, unit_cents: -1 },
      Item { ..good, promised_on: -1 },
    ] {
      expect try_to_place(ann.id, "A-1", [good, bad]).status() == 400
    }

    expect try_to_place(ann.id, "A-1", []).status() == 400
    expect try_to_place(add_person("bea", "buyer").id, "A-1", [good]).status() == 400
    expect try_to_place(ann.id, "A-1", [good]).status() == 201
    expect try_to_place(ann.id, "A-1", [good]).status() == 409
  })
}

test "a refused order or product has the code that says why" {
  with_server(() => {
    (ann, buyer) = (add_person("ann"), add_person("bea", "buyer"))
    good = Item { product_id: new_product("train", 5), promised_on: 5 }
    expect try_to_place(ann.id, "A-1", [good]).status() == 201

    for (reply, status, code) in [
      (try_to_place(buyer.id, "A-2", [good]), 400, "unknown_customer"),
      (try_to_place(ann.id, "A-2", [Item { ..good, product_id: 99 }]), 400, "unknown_product"),
      (try_to_place(ann.id, "A-2", [Item { ..good, promised_on: -1 }]), 400, "date_passed"),
      (try_to_place(ann.id, "A-1", [good]), 409, "reference_taken"),
      (try_to_add_product("train", 5), 409, "sku_taken"),
    ] {
      expect reply.status() == status and reply.text_at("code") == code
    }
  })
}

test "an order is refused just past each of its limits" {
  with_server(() => {
    ann = add_person("ann")
    good = Item { product_id: new_product("train", 5), promised_on: 5 }
    expect try_to_place(ann.id, "A-1", List.filled_by(201, _ => good)).status() == 400
    for bad in [Item { ..good, quantity: 100_001 }, Item { ..good, unit_cents: 10_000_000_001 }] {
      expect try_to_place(ann.id, "A-1", [bad]).status() == 400
    }

    largest = Item { ..good, quantity: 100_000, unit_cents: 10_000_000_000 }
    expect try_to_place(ann.id, "A-1", List.filled_by(200, _ => largest)).status() == 201
  })
}

// ## A rush

const rush_size = 8

fn enter_slowly(customer_id: Int, reference: Str, item: Item) {
  _ = tasks.all(
    () => pause_order(reference, 2s),
    () => {
      wait(200ms)
      expect try_to_place(customer_id, reference, [item]).status() == 201
    },
  )
}

// What a rush's orders have in common with the sale.
type Common = product | customer | both

// An order comes each second and takes two, so there's always one being entered.
// Returns how long the write takes, if it's sent just after the first of them.
fn time_in_rush(sale: Sale, common: Common, write: fn() -> Reply) -> Duration {
  allow_pauses()
  orders = List.filled_by(
    rush_size,
    i => (
      if common is :product {
        add_person("rush {i}").id
      } else {
        sale.show().int_at("customer_id")
      },
      if common is :customer { new_product("rush {i}", 9) } else { sale.product_of(1) },
    ),
  )

  (took, _) = tasks.all(
    () => {
      wait(500ms)
      start = Clock.now()
      expect write().status() is 200 | 201
      Clock.now() - start
    },
    () => tasks.map_index(rush_size, i => {
      wait(1s * i)
      (customer_id, product_id) = orders[i]
      enter_slowly(customer_id, "rush {i}", Item { product_id })
    }),
  )

  took
}

test "a buyer's new date doesn't wait for a rush of orders to end" {
  with_server(() => {
    sale = new_sale([9])
    expect time_in_rush(sale, :product, () => set_expected(sale.product_of(1), 61)) < 2s
  })
}

type Write = new_date | new_token | new_product | new_order | shipment | yes | tie | cancel

fn send(sale: Sale, write: Write) -> Reply {
  match write {
    :new_date => set_expected(sale.product_of(1), 92)
    :new_token => staff().post("/accounts/2/token", "")
    :new_product => try_to_add_product("ball", 9)
    :new_order => try_to_place(2, "another", [Item { product_id: sale.product_of(1) }])
    :shipment => send_units(sale.id, 1, units: 1, key: "a")
    :yes => sale.notice(1).accept()
    :tie => sale.tie(2, to: 1)
    :cancel => sale.cancel(1)
  }
}

test "no write to a rush's product or customer waits for orders that came after it" {
  (write, common) = (each(Write.all), each(Common.all))
  with_server(() => {
    sale = new_sale([9, 14])
    sale.slip(1, to: 61)
    expect time_in_rush(sale, common, () => send(sale, write)) < 2s
  })
}
