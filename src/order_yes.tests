// A yes for the whole order.
import keys
import tasks
import server/scenarios { Reply, becomes_true, wait }
import ./days { date_of }
import ./scene {
  Item, Sale, accepted_date, accepted_notices, add_person, begin_day, new_product, new_sale, place,
  send_units, set_expected, staff, test_keys, try_to_place, with_server, worklist,
}

with scenarios
with Keys, keys.KeyChecks = test_keys()

// Staff mark every notice that's on to-send.
fn send_all() {
  page = staff().get("/worklists/to-send")
  for i in 0..page.int_at("items.size") {
    expect staff().put("/notices/{page.int_at("items.{i}.id")}/sent", "").status() == 200
  }
}

// Line 2 has slipped to day 50 and is tied to line 1, which has since slipped to day 60.
fn with_both_late(is_sent: Bool = true) -> Sale {
  sale = new_sale([5, 5])
  sale.slip(2, to: 50)
  sale.slip(1, to: 60)
  if is_sent { send_all() }
  expect sale.tie(2, to: 1).status() == 200
  sale
}

// Whether each line is accepted through that day, on that basis.
fn has_dates(order: Reply, dates: [(Int, Text)]) -> Bool {
  List.filled_by(order.int_at("lines.size"), at => accepted_date(order, at + 1))
    == dates.map(((day, basis)) => (date_of(day), copy basis))
}

test "each late line gets the date in its own notice, and a second yes accepts nothing" {
  with_server(() => {
    sale = new_sale([5, 5, 5])
    sale.slip(1, to: 60)
    sale.slip(2, to: 40)
    send_all()
    order = sale.notice(2).accept_order()
    expect accepted_notices(order) == [1, 2]
    expect has_dates(order, [(60, "yes"), (40, "yes"), (5, "promise")])
    expect order.body == sale.show().body.trim_suffix("}") + `,"accepted_notices":[1,2]}`
    expect worklist("needs-answer").is_empty() and worklist("to-send").is_empty()

    expect accepted_notices(sale.notice(2).accept_order()).is_empty()
    expect sale.show().json_at("lines") == order.json_at("lines")
  })
}

test "a pending notice only takes the yes that names it, which leaves nothing to send" {
  with_server(() => {
    sale = new_sale([5, 5])
    sale.slip(1, to: 20)
    sale.slip(2, to: 60)
    expect has_dates(sale.notice(2).accept_order(), [(5, "promise"), (60, "yes")])
    expect sale.notice_statuses() == ["pending", "accepted"]
    expect has_dates(sale.notice(1).accept_order(), [(20, "yes"), (60, "yes")])
    expect sale.notice(1).mark().text_at("code") == "nothing_to_send"
  })
}

test "a notice that silence has accepted still says yes for the other lines" {
  with_server(() => {
    sale = new_sale([5, 5])
    sale.slip(1, to: 60)
    sale.slip(2, to: 20)
    send_all()
    order = sale.notice(2).accept_order()
    expect accepted_notices(order) == [1] and has_dates(order, [(60, "yes"), (20, "silence")])
  })
}

test "a line on hold takes the yes, and one that has run out stays refunded" {
  with_server(() => {
    sale = new_sale([5, 5, 10])
    for number in 1..=3 { sale.slip(number, to: 60) }
    expect sale.notice(1).mark().status() == 200
    begin_day(6)
    wait(2s)
    expect sale.show().text_at("lines.0.status") == "on_hold"
    refunds = sale.customer.get("/refunds")
    expect refunds.int_at("items.size") == 1 and refunds.int_at("items.0.line_number") == 2

    order = sale.notice(3).accept_order()
    expect accepted_notices(order) == [1, 3]
    expect has_dates(order, [(60, "yes"), (5, "promise"), (60, "yes")])
    expect [0, 1, 2].map(at => order.text_at("lines.{at}.status")) == ["open", "canceled", "open"]
    expect sale.customer.get("/refunds").body == refunds.body
  })
}

test "an accessory's own notice is accepted before its gift's, so it keeps that date if untied" {
  with_server(() => {
    sale = with_both_late()
    order = sale.notice(2).accept_order()
    expect accepted_notices(order) == [1, 2] and has_dates(order, [(60, "yes"), (60, "tie")])
    expect sale.notice_statuses() == ["accepted", "accepted"]
    expect has_dates(sale.untie(2), [(60, "yes"), (50, "yes")])
  })
}

test "a notice that's been replaced says yes for no line" {
  with_server(() => {
    sale = new_sale([5, 5])
    sale.slip(1, to: 60)
    sale.slip(2, to: 60)
    send_all()
    sale.slip(2, to: 90)
    refused = sale.notice(2).accept_order()
    expect refused.status() == 409 and refused.text_at("code") == "notice_replaced"
    expect has_dates(sale.show(), [(5, "promise"), (5, "promise")])
  })
}

type Ending = shipped | canceled | ran_out

test "a notice whose line is closed is refused as a yes to it alone is, and changes nothing" {
  ending = each(Ending.all)
  with_server(() => {
    sale = new_sale([10, 5])
    sale.slip(1, to: 60)
    sale.slip(2, to: 60)
    expect sale.notice(1).mark().status() == 200
    match ending {
      :shipped => _ = send_units(sale.id, 2, units: 3, key: "a")
      :canceled => _ = sale.cancel(2)
      :ran_out => begin_day(6, after: 0s)
    }

    refused = sale.notice(2).accept_order()
    expect refused.status() == 409 and refused.body == sale.notice(2).accept().body
    expect has_dates(sale.show(), [(10, "promise"), (5, "promise")])
  })
}

test "only the order's customer says yes for it, and their other orders are left alone" {
  with_server(() => {
    sale = new_sale([5, 5, 5])
    items: List<Item> = [Item { product_id: sale.product_of(1), promised_on: 5 }]
    placed = try_to_place(sale.show().int_at("customer_id"), "second", items)
    second = Sale { ..copy sale, id: placed.int_at("id") }
    sale.slip(1, to: 60)
    sale.slip(2, to: 40)
    send_all()

    (first_was, second_was) = (sale.show(), second.show())
    for other in [add_person("bo").client, add_person("bea", "buyer").client, staff()] {
      expect sale.notice(2).accept_order(by: other).status() == 404
    }

    expect sale.show().body == first_was.body
    expect accepted_notices(sale.notice(2).accept_order()).size == 2
    expect second.show().body == second_was.body and second.notice_statuses() == ["needs_answer"]
  })
}

// ## Notices that weren't sent

test "a mistyped date that nobody sent isn't accepted along with another line's" {
  with_server(() => {
    sale = new_sale([5, 5])
    sale.slip(1, to: 3700)
    sale.slip(2, to: 20)
    expect sale.notice(2).mark().status() == 200
    order = sale.notice(2).accept_order()
    expect accepted_notices(order).is_empty()
    expect has_dates(order, [(5, "promise"), (20, "silence")])
    expect worklist("to-send") == [(sale.id, 1)]
  })
}

test "an unsent notice is left out, and the same button accepts it once it's sent" {
  with_server(() => {
    sale = new_sale([5, 5, 5])
    for at, day in [60, 50, 40] { sale.slip(at + 1, to: day) }
    expect sale.notice(1).mark().status() == 200
    first = sale.notice(3).accept_order()
    expect accepted_notices(first) == [1, 3]
    expect has_dates(first, [(60, "yes"), (5, "promise"), (40, "yes")])

    expect sale.notice(2).mark().status() == 200
    second = sale.notice(3).accept_order()
    expect accepted_notices(second) == [2]
    expect has_dates(second, [(60, "yes"), (50, "yes"), (40, "yes")])
  })
}

test "an accessory whose notice is unsent only follows its gift, and is asked again if untied" {
  with_server(() => {
    sale = with_both_late(is_sent: false)
    order = sale.notice(2).accept_order()
    expect accepted_notices(order) == [2] and has_dates(order, [(60, "yes"), (60, "tie")])

    untied = sale.untie(2)
    expect has_dates(untied, [(60, "yes"), (7, "tie")])
    expect untied.text_at("lines.1.asked_through") == date_of(50)
    expect sale.notice_statuses() == ["closed", "accepted", "needs_answer"]
  })
}

// ## An old notice never approves a newer delay

test "another line's newer delay is left for its own answer, even before its notice is issued" {
  (had_notice, is_issued) = (each(false, true), each(false, true))
  with_server(() => {
    sale = new_sale([5, 5])
    if had_notice { sale.slip(2, to: 40) }
    sale.slip(1, to: 60)
    nth = if had_notice { 2 } else { 1 }
    send_all()
    expect set_expected(sale.product_of(2), 90).status() == 200
    if is_issued {
      wait(2s)
      send_all()
    }

    order = sale.notice(nth).accept_order()
    expect accepted_notices(order) == [nth] and has_dates(order, [(60, "yes"), (5, "promise")])
    expect order.text_at("lines.1.asked_through") == date_of(90)
    expect accepted_notices(sale.notice(nth).accept_order()).is_empty()
    expect accepted_notices(sale.notice(nth + 1).accept_order()) == [nth + 1]
  })
}

test "an accessory whose notice is too new only follows its gift" {
  with_server(() => {
    sale = new_sale([5, 5, 5])
    sale.slip(1, to: 60)
    sale.slip(2, to: 50)
    sale.slip(3, to: 90)
    send_all()
    for number in 2..=3 { expect sale.tie(number, to: 1).status() == 200 }
    order = sale.notice(1).accept_order()
    expect accepted_notices(order) == [1]
    expect has_dates(order, [(60, "yes"), (60, "tie"), (60, "tie")])
    expect sale.notice_statuses() == ["accepted", "closed", "needs_answer"]
  })
}

test "a gift whose notice is too new takes no date from its accessory's" {
  with_server(() => {
    sale = new_sale([5, 5])
    sale.slip(2, to: 50)
    sale.slip(1, to: 40)
    send_all()
    expect sale.tie(2, to: 1).status() == 200
    order = sale.notice(1).accept_order()
    expect accepted_notices(order) == [1] and has_dates(order, [(5, "promise"), (50, "yes")])
  })
}

// ## Batches

test "any notice of one slip says yes for all the lines that it made late, and for no later slip" {
  nth = each(1, 2, 3)
  with_server(() => {
    ann = add_person("ann")
    train = Item { product_id: new_product("train", 5), promised_on: 5 }
    ball = Item { ..train, product_id: new_product("ball", 5) }
    sale = place(ann, [ball, train, train, train, ball])
    sale.slip(2, to: 60)
    sale.slip(1, to: 60)
    send_all()
    expect accepted_notices(sale.notice(nth).accept_order()) == [1, 2, 3]
    expect accepted_notices(sale.notice(4).accept_order()) == [4, 5]
  })
}

test "the first notice of an order that's entered late says yes for all its lines" {
  with_server(() => {
    ann = add_person("ann")
    items = [60, 50, 40].map(day => {
      Item { product_id: new_product("due on {day}", day), promised_on: 5 }
    })

    sale = place(ann, items)
    send_all()
    expect has_dates(sale.notice(1).accept_order(), [(60, "yes"), (50, "yes"), (40, "yes")])
  })
}

test "the first of the notices that a gift's last unit makes says yes for all of them" {
  with_server(() => {
    sale = new_sale([5, 5, 5])
    sale.slip(1, to: 200)
    expect sale.notice(1).accept().status() == 200
    for number in 2..=3 { expect sale.tie(number, to: 1).status() == 200 }
    sale.slip(2, to: 50)
    sale.slip(3, to: 60)
    expect sale.notice_statuses() == ["accepted"]

    expect send_units(sale.id, 1, units: 3, key: "a").status() == 201
    expect worklist("to-send") == [(sale.id, 2), (sale.id, 3)]
    send_all()
    expect sale.customer.get("/notices").int_at("items.1.line_number") == 2
    order = sale.notice(2).accept_order()
    expect accepted_notices(order) == [2, 3]
    expect has_dates(order, [(200, "yes"), (50, "yes"), (60, "yes")])
  })
}

// ## Races and failures

test "of two yeses at the same time, just one lists the notices" {
  with_server(() => {
    sale = with_both_late()
    notice = sale.notice(2)
    replies = simulate(only: [], () => tasks.map_index(2, _ => notice.accept_order()))
    expect accepted_notices(replies[0]) + accepted_notices(replies[1]) == [1, 2]
  })
}

test "a yes that races another line's newer delay never approves it" {
  lag = each(0ms, 20ms)  // With none, the yes nearly always wins.
  with_server(() => {
    sale = new_sale([5, 5])
    sale.slip(2, to: 50)
    sale.slip(1, to: 60)
    send_all()
    notice = sale.notice(2)
    replies = simulate(only: [], () => tasks.map_index(2, i => {
      if i == 1 { return set_expected(sale.product_of(2), 90) }
      wait(lag)
      notice.accept_order()
    }))

    wait(2s)
    if accepted_notices(replies[0]) == [1, 2] {
      expect has_dates(sale.show(), [(60, "yes"), (50, "yes")])
    } else {
      expect accepted_notices(replies[0]) == [2]
      expect has_dates(sale.show(), [(60, "yes"), (5, "promise")])
    }

    expect sale.show().text_at("lines.1.asked_through") == date_of(90)
  })
}

test "a yes that races a mark accepts that notice only if it was marked first" {
  lag = each(0ms, 20ms)
  with_server(() => {
    sale = new_sale([5, 5])
    sale.slip(1, to: 60)
    sale.slip(2, to: 50)
    (unsent, named) = (sale.notice(1), sale.notice(2))
    replies = simulate(only: [], () => tasks.map_index(2, i => {
      if i == 1 { return unsent.mark() }
      wait(lag)
      named.accept_order()
    }))

    // The mark would be refused if its notice had been accepted before it.
    expect replies[1].text_at("status") == "needs_answer"
    first = if accepted_notices(replies[0]) == [1, 2] { (60, "yes") } else { (5, "promise") }
    expect has_dates(sale.show(), [first, (50, "yes")])
  })
}

test "whatever fails, the yes is saved whole, and a retry with its key gets the same list" {
  set_time_limit(5m)
  with_server(() => {
    sale = with_both_late()
    (notice, ann) = (sale.notice(2), sale.customer.with_header("idempotency-key", "a"))
    _ = simulate(() => notice.accept_order(by: ann))

    expect becomes_true(2m, () => notice.accept_order(by: ann).end is :status(200))
    expect accepted_notices(notice.accept_order(by: ann)) == [1, 2]
    expect has_dates(sale.show(), [(60, "yes"), (60, "tie")])
    expect has_dates(sale.untie(2), [(60, "yes"), (50, "yes")])
  })
}
