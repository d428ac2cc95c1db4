import json
import keys
import tasks
import server/scenarios { wait }
import ./days { date_of }
import ./scene {
  Item, Sale, accepted_date, accepted_notices, add_person, allow_pauses, begin_day, new_product,
  new_sale, pause_order, place, send_units, set_expected, staff, test_keys, try_to_place,
  with_server, worklist, write_directly,
}

with scenarios
with Keys, keys.KeyChecks = test_keys()

test "silence accepts a short first delay, and a second one runs out without a yes" {
  with_server(() => {
    sale = new_sale([9])
    sale.send_slip(1, to: 39)
    expect sale.show().text_at("lines.0.accepted_by") == "silence"
    sale.slip(1, to: 40)
    expect sale.show().text_at("lines.0.asked_through") == date_of(40)
    expect sale.notice_statuses() == ["accepted", "needs_answer"]
    expect sale.customer.get("/notices").text_at("items.1.answer_by") == date_of(39)

    begin_day(39)
    expect send_units(sale.id, 1, units: 1, key: "a").status() == 201
    begin_day(40)
    expect send_units(sale.id, 1, units: 1, key: "b").text_at("code") == "consent_ran_out"
    wait(2s)
    expect sale.notice_statuses() == ["accepted", "closed"]
    expect sale.show().int_at("lines.0.refunded_cents") == 500
  })
}

test "the shop says how long a short delay is" {
  with_server(settings: ["SHORT_DELAY_DAYS=7"], () => {
    (ann, bo) = (new_sale([9]), new_sale([9], "bo"))
    ann.send_slip(1, to: 16)
    expect ann.show().text_at("lines.0.accepted_through") == date_of(16)
    bo.send_slip(1, to: 17)
    expect bo.show().text_at("lines.0.accepted_through") == date_of(9)
  })
}

test "only the open lines that a date would make late get a notice, and only one" {
  with_server(() => {
    (ann, train) = (add_person("ann"), Item { product_id: new_product("train", 9) })
    ball = Item { product_id: new_product("ball", 9) }
    id = place(ann, [train, ball, Item { ..train, promised_on: 61 }, train]).id
    _ = send_units(id, 1, units: 3, key: "a")

    for _ in 0..2 {
      _ = set_expected(train.product_id, 61)
      wait(2s)
      issued = ann.client.get("/notices?order_id={id}")
      expect issued.int_at("items.size") == 1 and issued.int_at("items.0.line_number") == 4
    }
  })
}

test "an order that's entered while its product slips gets its notice" {
  with_server(() => {
    (ann, product_id) = (add_person("ann"), new_product("train", 9))
    simulate(only: [], () => {
      _ = tasks.map_index(2, i => {
        if i == 0 {
          _ = place(ann, [Item { product_id }])
        } else {
          _ = set_expected(product_id, 61)
        }
      })
    })

    wait(2s)
    expect ann.client.get("/notices").int_at("items.size") == 1
  })
}

test "a yes lets a line ship until the notice's date, and no longer" {
  with_server(() => {
    sale = new_sale([9])
    sale.slip(1, to: 61)
    for _ in 0..2 {
      expect sale.notice(1).accept().text_at("lines.0.accepted_by") == "yes"
    }

    expect sale.notice_statuses() == ["accepted"]

    begin_day(61)
    expect send_units(sale.id, 1, units: 1, key: "a").status() == 201
    begin_day(62)
    expect send_units(sale.id, 1, units: 1, key: "b").text_at("code") == "consent_ran_out"
  })
}

test "a yes to an old notice is refused, even before the newer one has been issued" {
  with_server(() => {
    sale = new_sale([9])
    sale.slip(1, to: 61)
    _ = set_expected(sale.product_of(1), 92)
    expect sale.notice(1).accept().text_at("code") == "notice_replaced"
    wait(2s)
    expect sale.notice(1).accept().text_at("code") == "notice_replaced"
    expect sale.show().text_at("lines.0.accepted_through") == date_of(9)
    expect sale.notice_statuses() == ["closed", "needs_answer"]
  })
}

test "a yes that races a newer delay never approves it" {
  with_server(() => {
    sale = new_sale([9])
    sale.slip(1, to: 61)
    notice = sale.notice(1)
    replies = simulate(only: [], () => tasks.map_index(2, i => {
      if i == 0 { notice.accept() } else { set_expected(sale.product_of(1), 92) }
    }))

    wait(2s)
    accepted = if replies[0].status() == 200 { date_of(61) } else { date_of(9) }
    expect sale.show().text_at("lines.0.accepted_through") == accepted
    expect sale.show().text_at("lines.0.asked_through") == date_of(92)
  })
}

test "a yes counts only from the line's own customer, and only in time" {
  with_server(() => {
    sale = new_sale([9])
    sale.slip(1, to: 61)
    for other in [staff(), add_person("bo").client] {
      expect sale.notice(1).accept(by: other).status() == 404
    }

    begin_day(10, after: 0s)
    expect sale.notice(1).accept().text_at("code") == "consent_ran_out"
  })
}

test "once README.md's statement for a restore has run, a lost notice's id isn't given out again" {
  with_server(() => {
    sale = new_sale([5])
    var given_out = List<Int>()
    for day in [40, 200, 300] {
      sale.slip(1, to: day)
      id = staff().get("/worklists/to-send").int_at("items.0.id")
      expect given_out.all(earlier => earlier < id)
      given_out.push(id)

      // Each time, the ids go back to where they were in the same backup.
      expect write_directly("select setval('notice_id_seq', 1, false)") is :saved
      expect write_directly("""
        select setval('notice_id_seq',
          greatest(last_value, (extract(epoch from now()) * 100000)::bigint))
        from notice_id_seq
        """)
        is :saved
    }

    expect accepted_notices(sale.notice(3).accept_order()) == [given_out[2]]
  })
}

// ## Sending

test "only staff mark a notice as sent, and marking it again changes nothing" {
  with_server(() => {
    sale = new_sale([5])
    sale.slip(1, to: 60)
    for other in [sale.customer, add_person("bea", "buyer").client] {
      expect sale.notice(1).mark(by: other).status() == 403
    }

    expect not sale.customer.get("/notices").contains("sent_on")
    expect staff().put("/notices/2/sent", "").status() == 404

    for day in [2, 3] {
      begin_day(day)
      expect sale.notice(1).mark().text_at("sent_on") == date_of(2)
    }

    _ = sale.cancel(1)
    expect sale.notice(1).mark().text_at("status") == "closed"
    expect sale.customer.get("/notices").text_at("items.0.sent_on") == date_of(2)
  })
}

type Ending = accepted | replaced | called_off | shipped | canceled | ran_out

test "an unsent notice can't be marked once it's accepted or closed, even if its review is late" {
  (ending, day) = (each(Ending.all), each(20, 60))
  with_server(() => {
    sale = new_sale([5])
    sale.slip(1, to: day)
    match ending {
      :accepted => _ = sale.notice(1).accept()
      :replaced => _ = set_expected(sale.product_of(1), 61)
      :called_off => _ = set_expected(sale.product_of(1), 5)
      :shipped => _ = send_units(sale.id, 1, units: 3, key: "a")
      :canceled => _ = sale.cancel(1)
      :ran_out => {
        expect write_directly("update orders set review_at = null") is :saved
        begin_day(6)
      }
    }

    refused = sale.notice(1).mark()
    expect refused.status() == 409 and refused.text_at("code") == "nothing_to_send"
    expect not sale.customer.get("/notices").contains("sent_on")
  })
}

test "staff who mark one notice at the same time both get it" {
  day = each(20, 60)
  with_server(() => {
    sale = new_sale([5])
    sale.slip(1, to: day)
    notice = sale.notice(1)
    replies = simulate(only: [], () => tasks.map_index(2, _ => notice.mark()))
    expect replies[0].text_at("sent_on") == date_of(0) and replies[1].body == replies[0].body
  })
}

// ## Silence

test "a short first delay is pending until it's marked, and then silence accepts it" {
  with_server(() => {
    sale = new_sale([5])
    sale.slip(1, to: 20)
    order = sale.show()
    expect accepted_date(order, 1) == (date_of(5), "promise")
      and not order.contains("asked_through")
    expect sale.notice_statuses() == ["pending"] and worklist("needs-answer").is_empty()
    expect not sale.customer.get("/notices").contains("answer_by")

    begin_day(2)
    expect sale.notice(1).mark().text_at("status") == "accepted"
    expect accepted_date(sale.show(), 1) == (date_of(20), "silence")
    begin_day(3)
    expect sale.notice(1).mark().text_at("sent_on") == date_of(2)

    begin_day(20)
    sale.slip(1, to: 22)
    expect sale.notice(2).mark().text_at("answer_by") == date_of(22)
  })
}

test "a line runs out if nobody marks its pending notice" {
  with_server(() => {
    sale = new_sale([5])
    sale.slip(1, to: 20)
    begin_day(6)
    wait(2s)
    expect sale.show().int_at("lines.0.refunded_cents") == 750 and worklist("to-send").is_empty()
    expect sale.notice(1).mark().text_at("code") == "nothing_to_send"
  })
}

test "a typo that's corrected before it's sent doesn't use up the silent delay" {
  with_server(() => {
    sale = new_sale([5])
    for day in [370, 6] { sale.slip(1, to: day) }
    expect sale.notice_statuses() == ["closed", "pending"]
    expect sale.notice(1).mark().text_at("code") == "nothing_to_send"
    expect sale.notice(2).mark().status() == 200
    expect accepted_date(sale.show(), 1) == (date_of(6), "silence")
  })
}

test "silence or a yes to a gift's pending notice covers its accessory" {
  basis = each("silence", "yes")
  with_server(() => {
    sale = new_sale([5, 8])
    sale.slip(1, to: 20)
    expect sale.tie(2, to: 1).text_at("lines.1.deadline") == date_of(5)

    if basis == "yes" {
      expect sale.notice(1).accept().status() == 200
        and sale.notice(1).mark().text_at("code") == "nothing_to_send"
    } else {
      expect sale.notice(1).mark().status() == 200
    }

    expect accepted_date(sale.show(), 1) == (date_of(20), basis)
    expect accepted_date(sale.show(), 2) == (date_of(20), "tie")
  })
}

test "a mark that races a correction has silence accept just the notice that was marked" {
  with_server(() => {
    sale = new_sale([5])
    sale.slip(1, to: 20)
    notice = sale.notice(1)
    replies = simulate(only: [], () => tasks.map_index(2, i => {
      if i == 0 { notice.mark() } else { set_expected(sale.product_of(1), 25) }
    }))

    wait(2s)
    if replies[0].status() == 200 {
      expect sale.notice_statuses() == ["accepted", "needs_answer"]
      expect accepted_date(sale.show(), 1) == (date_of(20), "silence")
    } else {
      expect sale.notice_statuses() == ["closed", "pending"]
      expect accepted_date(sale.show(), 1) == (date_of(5), "promise")
    }
  })
}

// ## Time to answer

// Line 1 slips to day 60, and that notice is marked on day 4. Any line 2 is tied to it on day 0.
fn asked_on_day_4(days: [Int]) -> Sale {
  sale = new_sale(days)
  sale.slip(1, to: 60)
  if days.size > 1 { expect sale.tie(2, to: 1).status() == 200 }
  expect sale.customer.get("/notices").text_at("items.0.answer_by") == date_of(5)

  begin_day(4)
  expect sale.notice(1).mark().text_at("answer_by") == date_of(11)
  sale
}

// Returns the order once that day's review has run.
fn Sale.on_day(self, day: Int) -> scenarios.Reply {
  begin_day(day)
  wait(2s)
  @show()
}

test "a line is on hold from its accepted date until a yes or its deadline" {
  says_yes = each(false, true)
  with_server(() => {
    sale = asked_on_day_4([5])
    expect sale.show().text_at("lines.0.deadline") == date_of(11)
    other = new_sale([7], "bo").id
    expect worklist("may-ship") == [(sale.id, 1), (other, 1)]
    expect staff().get("/worklists/may-ship").text_at("items.0.ship_by") == date_of(5)
    expect sale.on_day(5).text_at("lines.0.status") == "open"

    expect sale.on_day(6).text_at("lines.0.status") == "on_hold"
    expect worklist("needs-answer") == [(sale.id, 1)] and worklist("may-ship") == [(other, 1)]
    expect sale.customer.get("/refunds").int_at("items.size") == 0
    refused = send_units(sale.id, 1, units: 1, key: "a")
    expect refused.status() == 409 and refused.text_at("code") == "on_hold"

    expect sale.on_day(11).text_at("lines.0.status") == "on_hold"
    if says_yes {
      order = sale.notice(1).accept()
      expect order.text_at("lines.0.status") == "open"
      expect accepted_date(order, 1) == (date_of(60), "yes")
      expect send_units(sale.id, 1, units: 1, key: "a").status() == 201
    }

    expect sale.on_day(12).int_at("lines.0.refunded_cents") == if says_yes { 0 } else { 750 }
  })
}

test "the time that a notice gave outlasts its correction" {
  with_server(() => {
    sale = new_sale([5])
    sale.send_slip(1, to: 370)
    sale.slip(1, to: 6)
    expect sale.notice_statuses() == ["closed", "needs_answer"]
    begin_day(4)
    expect sale.notice(2).mark().text_at("answer_by") == date_of(7)
  })
}

test "a line whose sent delay is called off is on hold and on no list, until its time ends" {
  with_server(() => {
    sale = new_sale([5])
    sale.send_slip(1, to: 60)
    sale.slip(1, to: 5)

    expect sale.on_day(6).text_at("lines.0.status") == "on_hold"
    refused = send_units(sale.id, 1, units: 1, key: "a")
    expect refused.status() == 409 and refused.text_at("code") == "on_hold"
    for name in ["to-send", "may-ship", "needs-answer"] { expect worklist(name).is_empty() }

    _ = sale.on_day(7)
    expect sale.customer.get("/refunds").int_at("items.size") == 0
    _ = sale.on_day(8)
    refunds = sale.customer.get("/refunds")
    expect refunds.int_at("items.size") == 1 and refunds.int_at("items.0.units") == 3
    expect refunds.text_at("items.0.reason") == "consent_ran_out"
  })
}

test "however often a line on hold slips, it ends a week after its accepted date" {
  with_server(() => {
    sale = asked_on_day_4([5])
    begin_day(10)
    sale.slip(1, to: 90)
    expect sale.notice(1).accept().text_at("code") == "notice_replaced"
    expect sale.customer.get("/notices").text_at("items.1.answer_by") == date_of(11)
    expect sale.notice(2).mark().text_at("answer_by") == date_of(12)

    expect sale.on_day(12).text_at("lines.0.status") == "on_hold"
    sale.send_slip(1, to: 120)
    expect sale.show().text_at("lines.0.deadline") == date_of(12)
    expect sale.on_day(13).int_at("lines.0.refunded_cents") == 750
  })
}

test "an accessory is on hold with its gift, and keeps that time if it's untied" {
  says_yes = each(false, true)
  with_server(() => {
    sale = asked_on_day_4([5, 3])
    order = sale.on_day(6)
    for at in 0..2 {
      expect order.text_at("lines.{at}.status") == "on_hold"
      expect order.text_at("lines.{at}.deadline") == date_of(11)
    }

    expect send_units(sale.id, 2, units: 1, key: "a").text_at("code") == "on_hold"
    if says_yes {
      begin_day(9)
      accepted = sale.notice(1).accept()
      expect [1, 2].map(n => accepted_date(accepted, n).0) == [date_of(60), date_of(60)]
    } else {
      begin_day(8)
      untied = sale.untie(2)
      expect untied.text_at("lines.1.status") == "on_hold"
      expect accepted_date(untied, 2) == (date_of(5), "tie")
      expect sale.on_day(11).text_at("lines.1.status") == "on_hold"
      expect sale.on_day(12).text_at("lines.1.canceled_for") == "consent_ran_out"
    }
  })
}

test "an accessory that's tied later gets its gift's time, and can be canceled with it on hold" {
  with_server(() => {
    sale = new_sale([5, 6])
    begin_day(4)
    sale.send_slip(1, to: 60)
    begin_day(6)
    expect sale.tie(2, to: 1).text_at("lines.1.deadline") == date_of(11)
    expect sale.on_day(11).text_at("lines.1.status") == "on_hold"
    expect sale.cancel(1).int_at("lines.1.refunded_cents") == 1500
  })
}

// ## Reading on while notices are issued

// The shop's mailer, which keeps its place in the list and skips what it has sent.
type Mailer { page_size: Int, after: Text = "", sent: List<Int> = [] }

fn Mailer.read_on(edit self) {
  loop {
    page = staff().get("/notices?limit={@page_size}&after={@after}")
    for i in 0..page.int_at("items.size") { @sent.push_unique(page.int_at("items.{i}.id")) }
    @after = json.parse(page.body).at("next").opt_text() else return
  }
}

test "paging through the notices doesn't skip one that was still being saved" {
  with_server(() => {
    (ann, bo) = (new_sale([9]), add_person("bo"))
    late = Item { product_id: new_product("ball", 61) }
    allow_pauses()
    reference = ann.show().text_at("reference")

    var mailer = Mailer { page_size: 1 }
    _ = tasks.all(
      () => {
        _ = set_expected(ann.product_of(1), 19)
        wait(1s)
        _ = place(bo, [late, late])
        mailer.read_on()
      },
      () => pause_order(reference, 2s),
    )

    wait(1s)
    mailer.read_on()
    expect mailer.sent == [1, 2, 3]
  })
}

type Tenths = Int where 0 <= it <= 12
type OneToThree = Int where 1 <= it <= 3

// An order that's late as it's entered, or whose product slips. Its notices take a while to save.
data Delay { starts_in: Tenths, takes: Tenths, lines: OneToThree, is_slip: Bool }
type Delays = List<Delay> where 2 <= it.size <= 4

fn cause(delay: Delay, name: Str) {
  (customer, product_id) = (add_person(name), new_product(name, 9))
  items = List.filled_by(delay.lines, _ => Item { product_id })
  if delay.is_slip { _ = try_to_place(customer.id, name, items) }

  wait(100ms * delay.starts_in)
  _ = tasks.all(
    () => pause_order(name, 200ms * delay.takes),
    () => {
      wait(50ms)
      _ = set_expected(product_id, 61)
      if not delay.is_slip { _ = try_to_place(customer.id, name, items) }
    },
  )
}

test "a reader who keeps their place gets every notice, in order, however the saves overlap" (
  delays: Delays,
  page_size: OneToThree,
) {
  set_time_limit(5m)
  with_server(() => {
    allow_pauses()
    var mailer = Mailer { page_size }
    _ = tasks.all(
      () => for _ in 0..12 {
        wait(400ms)
        mailer.read_on()
      },
      () => tasks.map_index(delays.size, i => cause(delays[i], "delay {i}")),
    )

    expect mailer.sent == List.filled_by(delays.sum(delay => delay.lines), i => i + 1)
  })
}
