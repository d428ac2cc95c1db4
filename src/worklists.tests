import keys
import server/scenarios { wait }
import ./days { date_of }
import ./scene {
  Sale, add_person, begin_day, new_sale, send_units, staff, test_keys, with_server, worklist,
  write_directly,
}

with scenarios
with Keys, keys.KeyChecks = test_keys()

test "a line moves from list to list" {
  with_server(() => {
    (ann, bo) = (new_sale([9]), new_sale([9], "bo"))
    ann.slip(1, to: 61)
    bo.slip(1, to: 61)
    expect worklist("needs-answer") == [(ann.id, 1), (bo.id, 1)]

    _ = ann.notice(1).accept()
    expect worklist("needs-answer") == [(bo.id, 1)]
    expect worklist("may-ship") == [(bo.id, 1), (ann.id, 1)]
    expect worklist("may-ship?product_id={ann.product_of(1)}") == [(ann.id, 1)]

    begin_day(10)
    wait(2s)
    expect worklist("may-ship") == [(ann.id, 1)] and worklist("needs-answer").is_empty()
    due = staff().get("/worklists/refund-today")
    expect due.int_at("items.size") == 1 and due.int_at("items.0.order_id") == bo.id

    _ = staff().put("/refunds/{due.int_at("items.0.id")}/payment", `{"reference":"re_1"}`)
    expect staff().get("/worklists/refund-today").int_at("items.size") == 0
  })
}

test "a notice is listed with all that staff need to send it, until it's marked" {
  with_server(() => {
    sale = new_sale([5])
    sale.slip(1, to: 20)
    notice = sale.customer.get("/notices").json_at("items.0").trim_suffix("\}")
    rest =
      `"customer_id":2,"customer_name":"ann","reference":"2-1","sku":"ann's product 1","units":3`
    expect staff().get("/worklists/to-send").json_at("items")
      == "[{notice},{rest},\"deadline\":\"{date_of(5)}\"\}]"

    _ = sale.notice(1).mark()
    expect worklist("to-send").is_empty()
  })
}

test "an accessory isn't listed to ship before its gift" {
  with_server(() => {
    sale = new_sale([9, 14])
    sale.send_slip(1, to: 19)
    _ = sale.tie(2, to: 1)
    expect worklist("may-ship") == [(sale.id, 1)]
    _ = send_units(sale.id, 1, units: 3, key: "a")
    expect worklist("may-ship") == [(sale.id, 2)]
  })
}

test "a line that has run out is off the lists and can't ship, even if its review is late" {
  with_server(() => {
    sale = new_sale([9, 14])
    sale.slip(1, to: 61)
    _ = send_units(sale.id, 1, units: 1, key: "a")
    _ = sale.tie(2, to: 1)
    expect write_directly("update orders set review_at = null") is :saved

    begin_day(10)
    expect sale.show().text_at("lines.0.status") == "on_hold"
    expect worklist("may-ship").is_empty() and worklist("needs-answer").is_empty()
    expect worklist("to-send").is_empty()
    expect send_units(sale.id, each(1, 2), units: 1, key: "b").status() == 409
  })
}

test "only staff see the lists" {
  with_server(() => {
    other = add_person("bea", each("buyer", "customer")).client
    for name in ["to-send", "may-ship", "needs-answer", "refund-today"] {
      expect other.get("/worklists/{name}").status() == 403
    }
  })
}

// ## Deadlines

// A gift was promised for day 5, and is being asked about day 60. Its accessory was promised for
// day 20, and is being asked about day 70. An earlier order's line is being asked too, until
// day 10.
fn with_gift_unanswered() -> Sale {
  new_sale([10], "bo").slip(1, to: 60)

  sale = new_sale([5, 20])
  sale.slip(1, to: 60)
  expect sale.tie(2, to: 1).status() == 200
  sale.slip(2, to: 70)
  sale
}

// Returns the accessory's deadline as its notice, its order and needs-answer each show it.
fn shown_deadlines(sale: Sale) -> List<Text> {
  at = worklist("needs-answer").find((sale.id, 2)) else panic("it's being asked")
  [
    sale.customer.get("/notices?order_id={sale.id}").text_at("items.1.answer_by"),
    sale.show().text_at("lines.1.deadline"),
    staff().get("/worklists/needs-answer").text_at("items.{at}.deadline"),
  ]
}

test "an accessory shows its gift's deadline if that's earlier, and is listed by it" {
  with_server(() => {
    sale = with_gift_unanswered()
    expect shown_deadlines(sale) == List.filled(3, date_of(5))
    expect sale.show().text_at("lines.1.accepted_through") == date_of(20)
    expect worklist("needs-answer") == [(sale.id, 1), (sale.id, 2), (1, 1)]

    expect sale.notice(1).accept().text_at("lines.1.accepted_through") == date_of(60)
    expect shown_deadlines(sale) == List.filled(3, date_of(60))
    expect worklist("needs-answer") == [(1, 1), (sale.id, 2)]
  })
}

test "an accessory has its own deadline again once its gift has fully shipped" {
  with_server(() => {
    sale = with_gift_unanswered()
    _ = send_units(sale.id, 1, units: 1, key: "a")
    expect worklist("may-ship") == [(sale.id, 1), (sale.id, 2), (1, 1)]
    expect staff().get("/worklists/may-ship").text_at("items.1.deadline") == date_of(5)

    shipped = send_units(sale.id, 1, units: 2, key: "b")
    expect not shipped.json_at("lines.0").contains("deadline")
    expect shown_deadlines(sale) == List.filled(3, date_of(20))
    expect worklist("may-ship") == [(1, 1), (sale.id, 2)]
  })
}

test "paging through a list keeps to the order of the deadlines" {
  name = each("to-send", "may-ship", "needs-answer")
  with_server(() => {
    sale = with_gift_unanswered()
    _ = send_units(sale.id, 1, units: 1, key: "a")
    var after = ""
    for line in [(sale.id, 1), (sale.id, 2), (1, 1)] {
      path = "{name}?limit=1&after={after}"
      expect worklist(path) == [line]
      if line.0 == sale.id { after = staff().get("/worklists/{path}").text_at("next") }
    }
  })
}
