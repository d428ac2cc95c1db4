// Tests of the whole service. Each feature's own are beside its module.
import json { Json }
import server/access_test { Customer }
import server/scenarios { Reply, becomes_true, wait }
import ./model { Model, ShownLine, ShownNotice, ShownRefund, Step, date_of }
import ./scene {
  Item, Sale, add_person, begin_day, new_gift_sale, new_product, new_sale, place, staff,
  try_to_place, send_units, set_expected, test_keys, with_server, worklist,
}

with scenarios
with Keys, keys.KeyChecks = test_keys()

// Each line has a product of its own, whose id is the line's number.
fn model_sale() -> Sale {
  ann = add_person("ann")
  items = model.promised_days.map(day => Item {
    product_id: new_product("for day {day}", date_of(0)),
    quantity: model.quantity,
    unit_cents: 100 + day,
    promised_on: date_of(day),
  })

  Sale { id: place(ann, items), customer: ann.client, product_id: 1 }
}

// Returns the ids or the amounts that a list has for one line.
fn for_line(list: Reply, at: Int, field: Str) -> List<Int> {
  List
    .filled_by(list.int_at("items.size"), i => i)
    .filter(i => list.int_at("items.{i}.line_number") == at + 1)
    .map(i => list.int_at("items.{i}.{field}"))
}

// Returns the server's reasons for refusing the step, or none if there's no such notice to answer.
fn send_step(sale: Sale, today: Int, step: Step, key: Str) -> List<Text>? {
  reply = match step {
    :expect_in(at, days) => set_expected(at + 1, date_of(today + days))
    :pass(days) => {
      begin_day(date_of(today + days))
      return some([])
    }
    :ship(at, units) => send_units(sale.id, at + 1, units, key)
    :cancel(at) => sale.cancel(at + 1)
    :accept(at, is_stale) => {
      ids = for_line(sale.customer.get("/notices"), at, "id")
      sale.customer.post(
        "/notices/{try ids.get(ids.size - if is_stale { 2 } else { 1 })}/accept",
        "",
      )
    }
    :tie(at, gift) => sale.tie(at + 1, to: gift + 1)
    :untie(at) => sale.customer.delete("/orders/{sale.id}/lines/{at + 1}/gift")
  }

  expect reply.status() is 200 | 201 | 409
  some(if reply.status() == 409 { [reply.text_at("code")] } else { [] })
}

fn items_of<T: Json + Owned>(page: Reply) -> List<T> { json.decode<List<T>>(page.json_at("items")) }

fn compare(sale: Sale, expected: Model) {
  expect json.decode<List<ShownLine>>(sale.show().json_at("lines")) == expected.shown_lines()
  expect items_of<ShownNotice>(sale.customer.get("/notices"))
      .sorted_by(notice => notice.line_number)
    == expected.shown_notices()
  expect items_of<ShownRefund>(sale.customer.get("/refunds"))
      .sorted_by(refund => refund.line_number)
    == expected.shown_refunds()

  (may_ship, needs_answer) = (worklist("may-ship"), worklist("needs-answer"))
  for at in 0..3 {
    expect may_ship.has((sale.id, at + 1)) == expected.may_ship(at)
    expect needs_answer.has((sale.id, at + 1)) == expected.needs_answer(at)
  }
}

type Steps = List<Step> where it.size <= 14

// Few generated runs would get as far as a tie, so some begin with one.
test "the server agrees with a plain model" (steps: Steps, begins_tied: Bool) {
  set_time_limit(5m)
  with_server(settings: ["SHORT_DELAY_DAYS={model.short_delay}"], () => {
    sale = model_sale()
    var expected = model.new_model()
    opening: List<Step> = if begins_tied {
      [:expect_in(0, 5), :tie(1, 0), :expect_in(0, 9)]
    } else {
      []
    }

    for i, step in opening + steps {
      given = send_step(sale, expected.today, step, "step {i}") else continue
      refusals = expected.refusals(step)
      expect given.is_empty() == refusals.is_empty() and given.all(code => refusals.has(code))
      if refusals.is_empty() { expected.take_step(step) }
      wait(2s)
      compare(sale, expected)
    }
  })
}

test "whatever fails, a delay gets one notice, and a cancel one refund for each line" {
  set_time_limit(5m)
  with_server(() => {
    sale = new_gift_sale()
    _ = sale.slip_to("2027-03-20")
    _ = sale.tie(2, to: 1)
    simulate(() => {
      _ = set_expected(sale.product_id, "2027-05-01")
      wait(1s)
    })

    _ = sale.slip_to("2027-05-01")
    expect becomes_true(2m, () => sale.notice_statuses() == ["accepted", "needs_answer"])

    _ = simulate(() => sale.cancel(1))
    _ = sale.cancel(1)
    owed = sale.customer.get("/refunds")
    expect for_line(owed, 0, "cents") == [750] and for_line(owed, 1, "cents") == [300]
  })
}

test "whatever fails at midnight, a line that runs out gets one refund" {
  set_time_limit(5m)
  with_server(() => {
    sale = new_sale()
    begin_day("2027-03-10", after: 24h - 1s)
    simulate(() => wait(2s))
    expect becomes_true(2m, () => for_line(sale.customer.get("/refunds"), 0, "cents") == [750])
  })
}

// One order is left waiting for an answer, and the other has a refund.
fn set_up_customer(name: Str) -> Customer {
  sale = new_gift_sale(name)
  _ = sale.slip_to("2027-05-01")
  _ = sale.tie(2, to: 1)
  _ = sale.accept(0)
  _ = sale.slip_to("2027-06-01")

  customer_id = sale.show().int_at("customer_id")
  items: List<Item> = [Item { product_id: sale.product_id }, Item { product_id: sale.product_id }]
  other = try_to_place(customer_id, "{name}'s other order", items).int_at("id")
  _ = sale.customer.post("/orders/{other}/lines/1/cancel", "")
  Customer {
    people: [sale.customer],
    staff: [staff()],
    staff_only: [
      "/accounts/*",
      "/products/*",
      "/worklists/*",
      "POST /orders",
      "POST /orders/:id/lines/:number/shipments",
      "PUT /refunds/:id/payment",
    ],
  }
}

// This finds each route by itself, and fails if one customer can see or change another's data.
test "each route keeps customers apart" {
  set_time_limit(5m)
  access_test.run(body => with_server(body), set_up_customer)
}
