import keys
import server/scenarios { wait }
import ./scene {
  add_person, begin_day, new_gift_sale, new_sale, send_units, staff, test_keys, with_server,
  worklist,
}

with scenarios
with Keys, keys.KeyChecks = test_keys()

test "a line moves from list to list" {
  with_server(() => {
    (ann, bo) = (new_sale("ann"), new_sale("bo"))
    _ = ann.slip_to("2027-05-01")
    _ = bo.slip_to("2027-05-01")
    expect worklist("needs-answer") == [(ann.id, 1), (bo.id, 1)]

    _ = ann.accept(0)
    expect worklist("needs-answer") == [(bo.id, 1)]
    expect worklist("may-ship") == [(bo.id, 1), (ann.id, 1)]
    expect worklist("may-ship?product_id={ann.product_id}") == [(ann.id, 1)]

    begin_day("2027-03-11")
    wait(2s)
    expect worklist("may-ship") == [(ann.id, 1)] and worklist("needs-answer").is_empty()
    due = staff().get("/worklists/refund-today")
    expect due.int_at("items.size") == 1 and due.int_at("items.0.order_id") == bo.id

    _ = staff().put("/refunds/{due.int_at("items.0.id")}/payment", `{"reference":"re_1"}`)
    expect staff().get("/worklists/refund-today").int_at("items.size") == 0
  })
}

test "an accessory isn't listed to ship before its gift" {
  with_server(() => {
    sale = new_gift_sale()
    _ = sale.slip_to("2027-03-20")
    _ = sale.tie(2, to: 1)
    expect worklist("may-ship") == [(sale.id, 1)]
    _ = send_units(sale.id, 1, units: 3, key: "a")
    expect worklist("may-ship") == [(sale.id, 2)]
  })
}

test "a line that has run out is off the lists and can't ship, even if its review is late" {
  with_server(() => {
    sale = new_gift_sale()
    _ = sale.slip_to("2027-05-01")
    _ = send_units(sale.id, 1, units: 1, key: "a")
    _ = sale.tie(2, to: 1)
    expect scene.write_directly("update orders set review_at = null") is :saved

    begin_day("2027-03-11")
    expect sale.show().text_at("lines.0.status") == "open"
    expect worklist("may-ship").is_empty() and worklist("needs-answer").is_empty()
    expect send_units(sale.id, each(1, 2), units: 1, key: "b").status() == 409
  })
}

test "only staff see the lists" {
  with_server(() => {
    buyer = add_person("bea", "buyer").client
    for name in ["may-ship", "needs-answer", "refund-today"] {
      expect buyer.get("/worklists/{name}").status() == 403
    }
  })
}
