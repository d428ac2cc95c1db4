import keys
import tasks
import server/scenarios
import ./days { date_of }
import ./scene {
  Item, add_person, new_product, new_sale, place, send_units, staff, test_keys, with_server,
}

with scenarios
with Keys, keys.KeyChecks = test_keys()

test "canceling refunds the unshipped units, once" {
  with_server(() => {
    sale = new_sale([9])
    _ = send_units(sale.id, 1, units: 1, key: "a")
    expect sale.cancel(1).int_at("lines.0.refunded_cents") == 500
    expect sale.cancel(1).text_at("code") == "line_closed"
    expect send_units(sale.id, 1, units: 1, key: "b").text_at("code") == "line_closed"

    refunds = sale.customer.get("/refunds?order_id={sale.id}")
    expect refunds.int_at("items.size") == 1
    expect refunds.int_at("items.0.units") == 2 and refunds.int_at("items.0.cents") == 500
    expect refunds.text_at("items.0.reason") == "customer_asked"
    expect refunds.text_at("items.0.due_on") == date_of(0)
  })
}

test "a cancel or a yes that has a body is refused, unless that's an empty object" {
  with_server(() => {
    sale = new_sale([5])
    sale.slip(1, to: 60)
    before = sale.show()
    cancel = "/orders/{sale.id}/lines/1/cancel"
    expect sale.customer.post(cancel, `{"units": 1}`).status() == 400
    accept = "/notices/{sale.notice(1).id}/accept"
    expect sale.customer.post(accept, `{"accept": false}`).status() == 400
    expect sale.show().body == before.body and before.text_at("lines.0.status") == "open"
    expect sale.customer.get("/refunds").int_at("items.size") == 0

    expect sale.customer.post(cancel, "\{}").status() == 200
    expect sale.customer.get("/refunds").int_at("items.0.units") == 3
  })
}

test "staff may cancel, and another customer may not" {
  with_server(() => {
    (sale, bo) = (new_sale([9]), add_person("bo").client)
    path = "/orders/{sale.id}/lines/1/cancel"
    expect bo.post(path, "").status() == 404
    expect staff().post(path, "").text_at("lines.0.canceled_for") == "shop_canceled"
    expect bo.get("/refunds").int_at("items.size") == 0
  })
}

test "when a cancel races a shipment, each unit is either shipped or refunded" {
  with_server(() => {
    sale = new_sale([9])
    simulate(only: [], () => {
      _ = tasks.map_index(3, i => {
        if i == 1 { send_units(sale.id, 1, units: 2, key: "a") } else { sale.cancel(1) }
      })
    })

    refunds = sale.customer.get("/refunds")
    expect refunds.int_at("items.size") == 1
    expect refunds.int_at("items.0.units") + sale.show().int_at("lines.0.shipped") == 3
  })
}

test "only staff record a payment, and a refund has only one" {
  with_server(() => {
    sale = new_sale([9])
    _ = sale.cancel(1)
    path = "/refunds/{sale.customer.get("/refunds").int_at("items.0.id")}/payment"
    expect sale.customer.put(path, `{"reference":"mine"}`).status() == 403

    bodies = [`{"reference":"re_0"}`, `{"reference":"re_1"}`]
    statuses = tasks.map_index(2, i => staff().put(path, bodies[i]).status())
    expect statuses.sorted() == [200, 409]

    winner = if statuses[0] == 200 { 0 } else { 1 }
    expect staff().put(path, bodies[winner]).status() == 200
    expect sale.customer.get("/refunds").text_at("items.0.payment_reference") == "re_{winner}"
  })
}

test "a line that was free gets a refund of nothing, whose payment is recorded like any other" {
  with_server(() => {
    ann = add_person("ann")
    product_id = new_product("sticker", 5)
    sale = place(ann, [Item { product_id, unit_cents: 0, promised_on: 5 }])
    expect sale.cancel(1).status() == 200

    due = staff().get("/worklists/refund-today")
    expect due.int_at("items.size") == 1
    expect due.int_at("items.0.units") == 3 and due.int_at("items.0.cents") == 0

    path = "/refunds/{due.int_at("items.0.id")}/payment"
    for _ in 0..2 {
      expect staff().put(path, `{"reference":"a"}`).status() == 200
    }

    refused = staff().put(path, `{"reference":"b"}`)
    expect refused.status() == 409 and refused.text_at("code") == "already_paid"
  })
}
