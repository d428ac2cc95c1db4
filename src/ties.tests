import keys
import tasks
import server/scenarios { Reply, wait }
import ./days { date_of }
import ./scene {
  Sale, accepted_date, add_person, begin_day, new_sale, send_units, set_expected, staff, test_keys,
  with_server,
}

with scenarios
with Keys, keys.KeyChecks = test_keys()

test "an accessory waits for its gift, under the gift's yes, and then ships" {
  with_server(() => {
    sale = new_sale([9, 14])
    expect sale.tie(2, to: 1).text_at("code") == "gift_not_delayed"
    sale.slip(1, to: 61)
    expect sale.tie(2, to: 1).int_at("lines.1.gift") == 1
    expect sale.notice(1).accept().text_at("lines.1.accepted_through") == date_of(61)

    begin_day(61)
    expect send_units(sale.id, 2, units: 3, key: "a").text_at("code") == "waits_for_gift"
    expect send_units(sale.id, 1, units: 3, key: "b").status() == 201
    expect send_units(sale.id, 2, units: 3, key: "c").status() == 201
  })
}

test "a gift that's canceled or runs out is refunded with its unshipped accessories" {
  runs_out = each(false, true)
  with_server(() => {
    sale = new_sale([9, 14])
    _ = send_units(sale.id, 2, units: 1, key: "a")
    sale.slip(1, to: 61)
    _ = sale.tie(2, to: 1)
    if runs_out { begin_day(10) } else { _ = sale.cancel(1) }

    wait(2s)
    refunds = sale.customer.get("/refunds")
    expect refunds.int_at("items.size") == 2 and refunds.int_at("items.0.cents") == 750
    expect refunds.int_at("items.1.cents") == 1000
    expect refunds.text_at("items.1.reason") == "gift_canceled"
  })
}

test "only the customer ties and unties" {
  with_server(() => {
    sale = new_sale([9, 14])
    sale.slip(1, to: 19)
    path = "/orders/{sale.id}/lines/2/gift"
    for other in [staff(), add_person("bo").client] {
      expect other.put(path, `{"line":1}`).status() == 404 and other.delete(path).status() == 404
    }

    expect sale.tie(2, to: 1).status() == 200 and sale.customer.delete(path).status() == 200
    expect send_units(sale.id, 2, units: 3, key: "a").status() == 201
  })
}

test "a tie that races its gift's cancel is either refunded with it or refused" {
  with_server(() => {
    sale = new_sale([9, 14])
    sale.slip(1, to: 19)
    replies = simulate(only: [], () => {
      tasks.map_index(2, i => if i == 0 { sale.tie(2, to: 1) } else { sale.cancel(1) })
    })

    expected = if replies[0].status() == 200 { "canceled" } else { "open" }
    expect sale.show().text_at("lines.1.status") == expected
  })
}

// ## Untying

// The lines of `after_long_yes`.
const gift = 1
const accessory = 2
const other_gift = 3

// The gift was promised for day 5, and a yes accepted day 200. Silence accepted day 20 for the
// other gift. The accessory is promised and expected on day 10, and isn't tied yet.
fn after_long_yes() -> Sale {
  sale = new_sale([5, 10, 5])
  sale.slip(gift, to: 200)
  expect sale.notice(1).accept().status() == 200
  sale.slip(other_gift, to: 20)
  expect sale.notice(2).mark().status() == 200
  sale
}

// The gifts have the first two notices.
fn accessory_notices(sale: Sale) -> List<Text> { copy sale.notice_statuses()[2..] }

test "an untied accessory is asked about a delay, and refunded after its own date without a yes" {
  with_server(() => {
    sale = after_long_yes()
    expect accepted_date(sale.tie(accessory, to: gift), accessory) == (date_of(200), "tie")
    expect accepted_date(sale.untie(accessory), accessory) == (date_of(10), "promise")

    sale.slip(accessory, to: 150)
    expect accessory_notices(sale) == ["needs_answer"]
    expect sale.customer.get("/notices").text_at("items.2.answer_by") == date_of(10)

    begin_day(11)
    expect send_units(sale.id, accessory, units: 1, key: "a").text_at("code") == "consent_ran_out"
    wait(2s)
    order = sale.show()
    expect order.int_at("lines.1.refunded_cents") == 1500
      and order.text_at("lines.0.status") == "open"
  })
}

test "untying leaves the shop a week, but never more time than it had, and only once" {
  (untied_on, last_day) = each((30, 37), (196, 200))
  with_server(() => {
    sale = after_long_yes()
    _ = sale.tie(accessory, to: gift)
    for day in [untied_on, untied_on + 3] {
      begin_day(day)
      expect accepted_date(sale.untie(accessory), accessory) == (date_of(last_day), "tie")
    }
  })
}

test "a notice that a tie closed stays closed, and untying asks again at once" {
  with_server(() => {
    sale = after_long_yes()
    sale.slip(accessory, to: 50)
    _ = sale.tie(accessory, to: gift)
    expect accessory_notices(sale) == ["closed"]

    untied = sale.untie(accessory)
    expect accepted_date(untied, accessory) == (date_of(10), "promise")
    expect untied.text_at("lines.1.asked_through") == date_of(50)
    expect accessory_notices(sale) == ["closed", "needs_answer"]
    expect sale.notice(3).accept().text_at("code") == "notice_replaced"
    expect accepted_date(sale.notice(4).accept(), accessory) == (date_of(50), "yes")
  })
}

test "an accessory that's back on its promised date can have its one silent delay" {
  // With the second pair, silence accepts the very date that the tie had.
  (tied_to, day) = each((gift, 25), (other_gift, 20))
  with_server(() => {
    sale = after_long_yes()
    _ = sale.tie(accessory, to: tied_to)
    sale.slip(accessory, to: day)
    expect accessory_notices(sale).is_empty()

    expect accepted_date(sale.untie(accessory), accessory) == (date_of(10), "promise")
    expect accessory_notices(sale) == ["pending"] and sale.notice(3).mark().status() == 200

    for _ in 0..2 {
      expect accepted_date(sale.untie(accessory), accessory) == (date_of(day), "silence")
      expect accessory_notices(sale) == ["accepted"]
      expect accepted_date(sale.tie(accessory, to: gift), accessory) == (date_of(200), "tie")
    }
  })
}

test "a tie closes a pending notice, and untying issues another that silence can accept" {
  with_server(() => {
    sale = after_long_yes()
    sale.slip(accessory, to: 25)
    _ = sale.tie(accessory, to: gift)
    _ = sale.untie(accessory)
    expect accessory_notices(sale) == ["closed", "pending"]
      and sale.notice(4).mark().status() == 200
    expect accepted_date(sale.show(), accessory) == (date_of(25), "silence")
  })
}

test "untying keeps a date that a yes accepted for the accessory itself" {
  with_server(() => {
    sale = after_long_yes()
    _ = sale.tie(accessory, to: gift)
    sale.slip(accessory, to: 250)
    _ = sale.notice(3).accept()
    expect accepted_date(sale.untie(accessory), accessory) == (date_of(250), "yes")
  })
}

test "untying goes back to a yes from before the tie, and leaves an open question open" {
  with_server(() => {
    sale = after_long_yes()
    sale.slip(accessory, to: 50)
    _ = sale.notice(3).accept()
    _ = sale.tie(accessory, to: gift)
    sale.slip(accessory, to: 250)
    expect accepted_date(sale.untie(accessory), accessory) == (date_of(50), "yes")
    expect accessory_notices(sale) == ["accepted", "needs_answer"]
  })
}

test "a tie that's moved waits for its new gift, and no longer for its old one" {
  // It's only late for a date that's after the new gift's.
  expected_on = each(10, 20, 21)
  with_server(() => {
    sale = after_long_yes()
    _ = sale.tie(accessory, to: gift)
    sale.slip(accessory, to: expected_on)
    for _ in 0..2 {
      expect accepted_date(sale.tie(accessory, to: other_gift), accessory) == (date_of(20), "tie")
      expect accessory_notices(sale) == if expected_on > 20 { ["needs_answer"] } else { [] }
    }
  })
}

test "an untie that races a slip and the gift's yes gives the date back, and asks once" {
  with_server(() => {
    sale = after_long_yes()
    _ = sale.tie(accessory, to: gift)
    sale.slip(gift, to: 300)
    notice = sale.notice(3)
    replies = simulate(only: [], () => tasks.map_index(3, i => match i {
      0 => sale.untie(accessory)
      1 => notice.accept()
      else => set_expected(sale.product_of(accessory), 150)
    }))

    wait(2s)
    expect replies.all(reply => reply.status() == 200)
    expect accepted_date(sale.show(), accessory) == (date_of(10), "promise")
    expect sale.notice_statuses() == ["accepted", "accepted", "accepted", "needs_answer"]
  })
}

// ## When the gift has fully shipped

test "an accessory stops waiting when its gift's last unit ships, and is asked about a later slip" {
  with_server(() => {
    sale = after_long_yes()
    _ = sale.tie(accessory, to: gift)
    begin_day(6)
    partly = send_units(sale.id, gift, units: 2, key: "a")
    expect partly.int_at("lines.1.gift") == gift
      and accepted_date(partly, accessory) == (date_of(200), "tie")
    fully = send_units(sale.id, gift, units: 1, key: "b")
    expect accepted_date(fully, accessory) == (date_of(13), "tie") and not is_tied(fully, accessory)

    sale.slip(accessory, to: 150)
    expect accessory_notices(sale) == ["needs_answer"]
    for (day, refunded) in [(13, 0), (14, 1500)] {
      begin_day(day)
      wait(2s)
      expect sale.show().int_at("lines.1.refunded_cents") == refunded
    }
  })
}

test "each accessory is untied as its customer would untie it, unless it has a live, sent notice" {
  with_server(() => {
    sale = new_sale([5, 5, 5, 5])
    for (number, day) in [(1, 200), (2, 50)] {
      sale.slip(number, to: day)
      expect sale.notice(number).accept().status() == 200
    }

    for number in 2..=4 { expect sale.tie(number, to: gift).status() == 200 }
    sale.slip(3, to: 150)
    sale.slip(4, to: 250)
    expect sale.notice(3).mark().text_at("answer_by") == date_of(200)
    before = sale.show().json_at("lines.3")

    begin_day(6)
    order = send_units(sale.id, gift, units: 3, key: "a")
    expect accepted_date(order, 2) == (date_of(50), "yes") and not is_tied(order, 2)
    expect accepted_date(order, 3) == (date_of(13), "tie") and not is_tied(order, 3)
    expect order.text_at("lines.2.asked_through") == date_of(150)
    expect order.json_at("lines.3") == before and is_tied(order, 4)
    expect sale.notice_statuses() == ["accepted", "accepted", "needs_answer", "needs_answer"]
    expect sale.customer.get("/notices").text_at("items.2.answer_by") == date_of(200)
  })
}

test "an accessory that keeps its tie for a sent notice still has it once that notice closes" {
  with_server(() => {
    sale = new_sale([5, 5])
    sale.slip(gift, to: 200)
    expect sale.notice(1).accept().status() == 200 and sale.tie(accessory, to: gift).status() == 200
    sale.slip(accessory, to: 250)
    expect sale.notice(2).mark().status() == 200
    expect send_units(sale.id, gift, units: 3, key: "a").status() == 201

    sale.slip(accessory, to: 150)
    expect sale.notice_statuses() == ["accepted", "closed"]
    expect is_tied(sale.show(), accessory)
      and accepted_date(sale.show(), accessory) == (date_of(200), "tie")

    expect accepted_date(sale.untie(accessory), accessory) == (date_of(7), "tie")
    notices = sale.customer.get("/notices")
    expect notices.text_at("items.2.status") == "needs_answer"
    expect notices.text_at("items.2.expected_on") == date_of(150)
    expect notices.text_at("items.2.answer_by") == date_of(7)
  })
}

test "a live notice that's unsent doesn't keep the tie, even if an earlier one was sent" {
  was_one_sent = each(false, true)
  with_server(() => {
    sale = after_long_yes()
    _ = sale.tie(accessory, to: gift)
    sale.slip(accessory, to: 250)
    if was_one_sent { expect sale.notice(3).mark().status() == 200 }
    sale.slip(accessory, to: 260)

    begin_day(6)
    order = send_units(sale.id, gift, units: 3, key: "a")
    expect accepted_date(order, accessory) == (date_of(13), "tie") and not is_tied(order, accessory)
    expect accessory_notices(sale) == ["closed", "needs_answer"]
    expect sale.notice(4).mark().text_at("answer_by") == date_of(13)
  })
}

test "a mark that races the gift's last unit gives an answer_by that stands" {
  lag = each(0ms, 20ms)
  with_server(() => {
    sale = after_long_yes()
    _ = sale.tie(accessory, to: gift)
    sale.slip(accessory, to: 250)
    notice = sale.notice(3)
    replies = simulate(only: [], () => tasks.map_index(2, i => {
      if i == 1 { return send_units(sale.id, gift, units: 3, key: "a") }
      wait(lag)
      notice.mark()
    }))

    order = sale.show()
    deadline = date_of(if is_tied(order, accessory) { 200 } else { 10 })
    expect replies[1].status() == 201 and replies[0].text_at("answer_by") == deadline
    expect order.text_at("lines.1.deadline") == deadline
  })
}

fn is_tied(order: Reply, number: Int) -> Bool {
  order.json_at("lines.{number - 1}").contains(`"gift":`)
}
