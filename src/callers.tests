// Calls every route as every kind of caller.
import keys
import server/access_test { Customer }
import server/request_search
import server/scenarios { anonymous }
import server/two_worlds
import ./scene {
  Item, Sale, add_person, new_sale, staff, test_keys, try_to_place, with_server, write_directly,
}

with scenarios
with Keys, keys.KeyChecks = test_keys()

// One order is left waiting for an answer, and the other has a refund.
fn set_up_customer(name: Str) -> Customer {
  sale = new_sale([9, 14], name)
  sale.slip(1, to: 61)
  _ = sale.tie(2, to: 1)
  _ = sale.notice(1).accept()
  _ = sale.notice(1).accept_order()
  sale.slip(1, to: 92)

  customer_id = sale.show().int_at("customer_id")
  items: List<Item> = [
    Item { product_id: sale.product_of(1) },
    Item { product_id: sale.product_of(1) },
  ]
  other = try_to_place(customer_id, "{name}'s other order", items).int_at("id")
  _ = sale.customer.post("/orders/{other}/lines/1/cancel", "")
  Customer {
    people: [sale.customer],
    staff: [staff()],
    staff_only: [
      "/accounts/*",
      "/products/*",
      "/worklists/*",
      "POST /orders",
      "POST /orders/:id/lines/:number/shipments",
      "PUT /notices/:id/sent",
      "PUT /refunds/:id/payment",
    ],
  }
}

// This finds each route by itself, and fails if one customer can see or change another's data.
test "each route keeps customers apart" {
  set_time_limit(5m)
  access_test.run(body => with_server(body), set_up_customer)
}

// The access test would miss a refusal or a count that only gives away that an order is there.
test "no other customer or buyer can tell that Ann has an order" {
  set_time_limit(5m)
  two_worlds.run(
    body => with_server(body),
    worlds => {
      (ann, bo, buyer) =
        (add_person("ann"), new_sale([9, 14], "bo"), add_person("bea", "buyer").client)
      bo.slip(1, to: 61)
      train = Item { product_id: bo.product_of(1) }
      order = worlds.secretly(
        owner: ann.client,
        outsiders: [bo.customer, buyer, anonymous()],
        () => {
          placed = try_to_place(ann.id, "for Sam's birthday", [train, train, train])
          sale = Sale { id: placed.int_at("id"), customer: ann.client, product_ids: [] }
          expect sale.tie(2, to: 1).status() == 200 and sale.cancel(3).status() == 200
          placed
        },
      )

      // Ids are counted across the shop, so they do tell how busy it is (NOTES.md). This gives Bo's
      // next refund the same id in both worlds, so that all the rest can be compared exactly.
      expect write_directly("select setval('refund_id_seq', 100)") is :saved

      // These need several inputs to agree, so the test might not make them up. Bo's notice is 1.
      hidden = Sale { ..copy bo, id: order.int_at("id") }
      for number in 1..=4 {
        expect hidden.cancel(number).status() == 404 and hidden.tie(number, to: 1).status() == 404
        for route in ["accept", "accept-order"] {
          expect bo.customer.post("/notices/{number + 1}/{route}", "").status() == 404
        }
      }
    },
  )
}

test "a customer who repeats another's request and key isn't sent their reply" {
  with_server(() => {
    (sale, bo) = (new_sale([9]), add_person("bo").client)
    path = "/orders/{sale.id}/lines/1/cancel"
    expect sale.customer.with_header("idempotency-key", "a").post(path, "").status() == 200
    expect bo.with_header("idempotency-key", "a").post(path, "").status() == 404
  })
}

// A rule of the database's that was too strict would show here as a 500.
test "no request panics or breaks one of the database's rules" {
  set_time_limit(5m)
  seed = each(0..8)  // All 128 would add three minutes to the gate.
  request_search.run(body => with_server(body), u8(seed), set_up_customer)
}
