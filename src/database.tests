import keys
import sql
import server/scenarios
import server/test_db
import ./access { Lines }
import ./days { day_0 }
import ./scene { Outcome, begin_day, new_sale, send_units, test_keys, with_server, write_directly }

with scenarios
with Keys, keys.KeyChecks = test_keys()

// No route should be able to send any of these, so they go straight to the database.
test "the database refuses a write that breaks a rule" {
  with_server(() => {
    sale = new_sale([9, 14])
    sale.slip(1, to: 61)
    _ = send_units(sale.id, 1, units: 1, key: "a")
    _ = sale.tie(2, to: 1)
    expect mark_directly(1) is :saved

    expect ship_directly(10) == :broke("ships_with_consent")
    expect ship_directly(9) is :saved
    expect write_directly("update line set shipped = 1 where number = 2")
      == :broke("shipments_add_up")
    expect write_directly("update line set accepted_through = {day_0} + 31 where number = 1")
      == :broke("dates_match_consents")
    expect accept_directly(92, "yes") == :broke("consent_follows_latest_notice")
    expect accept_directly(61, "yes", notice: 2) == :broke("consent_follows_latest_notice")
    expect accept_directly(61, "silence") == :broke("consent_follows_latest_notice")
    expect accept_directly(61, "yes") is :saved

    expect write_directly("""
      insert into refund (order_id, line_number, units, cents, reason, due_on)
      values (1, 2, 3, 1, 'shop_canceled', {day_0})
      """)
      == :broke("refund_follows_cancel")
    expect cancel_directly(number: 1, units: 1, cents: 250) == :broke("accessory_goes_with_gift")
    expect cancel_directly(number: 2, units: 2, cents: 1000) == :broke("refund_is_exact")
    expect cancel_directly(number: 2, units: 3, cents: 1501) == :broke("refund_is_exact")
    expect cancel_directly(number: 2, units: 3, cents: 1500) is :saved
    expect write_directly("update line set gift = null where number = 2")
      == :broke("closed_line_is_final")

    expect write_directly("update refund set payment_reference = 're_1'") is :saved
    expect write_directly("update refund set payment_reference = null")
      == :broke("paid_refund_is_final")
  })
}

test "the database only takes a yes to a line's latest notice, while that's still asking" {
  with_server(() => {
    sale = new_sale([9, 14])
    sale.slip(1, to: 61)
    sale.slip(1, to: 92)
    expect accept_directly(61, "yes", notice: 1) == :broke("consent_follows_latest_notice")
    expect accept_directly(92, "yes", notice: 1) == :broke("consent_follows_latest_notice")

    // The first notice's date comes back.
    sale.slip(1, to: 61)
    expect accept_directly(61, "yes", notice: 1) == :broke("consent_follows_latest_notice")

    // The delay is called off.
    sale.slip(1, to: 9)
    expect accept_directly(61, "yes", notice: 3) == :broke("accepted_notice_was_live")

    sale.slip(1, to: 61)
    expect accept_directly(61, "yes", notice: 4) is :saved
  })
}

test "the database only takes silence for the first notice that was sent" {
  was_first_sent = each(false, true)
  with_server(() => {
    sale = new_sale([9, 14])
    for day in [61, 19] { sale.slip(1, to: day) }
    refused = Outcome.broke("silence_follows_first_sending")
    expect accept_directly(19, "silence", notice: 2) == refused

    expect mark_directly(2) is :saved
    if was_first_sent { expect mark_directly(1) is :saved }
    expect accept_directly(19, "silence", notice: 2)
      == if was_first_sent { refused } else { :saved }
  })
}

test "the database only takes a tie's consent for the date that's accepted for its gift" {
  with_server(() => {
    sale = new_sale([9, 14])
    sale.send_slip(1, to: 19)
    sale.slip(1, to: 61)
    expect tie_directly(19, gift: none) == :broke("tie_follows_gift")
    for day in [18, 20, 61] {
      expect tie_directly(day, gift: 1) == :broke("tie_follows_gift")
    }

    // Two lines can't vouch for each other.
    sale.slip(2, to: 61)
    expect write_directly("""
      with moved as (update line set gift = 3 - number, accepted_through = {day_0} + 31)
      insert into consent (order_id, line_number, accepted_through, accepted_by)
      values (1, 1, {day_0} + 31, 'tie'), (1, 2, {day_0} + 31, 'tie')
      """)
      == :broke("tie_follows_gift")
    expect tie_directly(19, gift: 1) is :saved
  })
}

test "the database keeps what was promised, accepted and shipped" {
  with_server(() => {
    sale = new_sale([9, 14])
    sale.send_slip(1, to: 19)
    _ = send_units(sale.id, 1, units: 1, key: "a")

    terms: List<sql.Fragment<Lines>> = [
      "promised_on = {day_0} + 14",
      "quantity = 2",
      "unit_cents = 1",
      "product_id = 2",
    ]
    for change in terms {
      expect write_directly("update line set {change} where number = 1")
        == :broke("line_keeps_sale")
    }

    expect write_directly("""
      update line set promised_on = {day_0} + 92, accepted_through = {day_0} + 92 where number = 2
      """)
      == :broke("line_keeps_sale")
    expect write_directly("""
      with gone as (delete from consent)
      update line set accepted_through = promised_on where number = 1
      """)
      == :broke("only_untying_moves_date_back")
    expect write_directly("""
      with gone as (delete from shipment) update line set shipped = 0 where number = 1
      """)
      == :broke("line_keeps_sale")
    expect write_directly("""
      with moved as (update line set accepted_through = {day_0} + 92 where number = 1)
      update consent set accepted_through = {day_0} + 92
      """)
      == :broke("consent_is_final")
    sale.slip(1, to: 61)
    for number in [1, 2] {
      expect write_directly("update notice set expected_on = {day_0} + 92 where number = {number}")
        == :broke("notice_is_only_marked")
    }

    expect write_directly("update notice set sent_on = null where number = 1")
      == :broke("notice_is_only_marked")
    expect write_directly("update notice set issued_with = 1 where number = 2")
      == :broke("notice_keeps_its_batch")
    expect write_directly("update shipment set shipped_on = {day_0} + 92")
      == :broke("shipment_is_final")
  })
}

test "the database only lets untying move a date back, and not past a shipment" {
  with_server(() => {
    sale = new_sale([9, 14])
    sale.send_slip(1, to: 31)
    _ = sale.tie(2, to: 1)
    expect untie_directly(24, gift: 1) == :broke("only_untying_moves_date_back")
    expect untie_directly(24, own: 19) == :broke("dates_match_consents")
    expect untie_directly(32) == :broke("untying_only_shortens")
    expect write_directly(
      "update line set gift = null, accepted_through = {day_0} + 24 where number = 2"
    ) == :broke("dates_match_consents")

    begin_day(19)
    for number in [1, 2] { _ = send_units(sale.id, number, units: 1, key: "{number}") }
    expect untie_directly(18) == :broke("only_untying_moves_date_back")
    expect untie_directly(19) is :saved

    // The tie's consent is kept, but it no longer counts.
    expect test_db.rows("select accepted_by from consent where line_number = 2 order by id")
      == [[some("tie")], [some("untie")]]
    expect write_directly("update line set accepted_through = {day_0} + 31 where number = 2")
      == :broke("dates_match_consents")
  })
}

test "the database doesn't let untying take away a date that was accepted for the line itself" {
  with_server(() => {
    sale = new_sale([9, 14])
    sale.send_slip(2, to: 19)
    sale.send_slip(1, to: 31)
    _ = sale.tie(2, to: 1)
    expect write_directly("""
      with gone as (delete from consent where line_number = 2)
      update line set gift = null, accepted_through = promised_on, accepted_by = 'promise',
        own_through = null, own_by = null
      where number = 2
      """)
      == :broke("only_untying_moves_date_back")
  })
}

test "the database keeps an accessory's deadline in step with its gift" {
  with_server(() => {
    sale = new_sale([9, 14])
    sale.slip(1, to: 61)
    _ = sale.tie(2, to: 1)
    changes: List<sql.Statement> = [
      "update line set gift_deadline = null where number = 2",
      "update line set gift_deadline = {day_0} + 10 where number = 2",
      "update line set gift = null where number = 2",
      "update line set held_through = {day_0} + 11 where number = 1",
      """
        with counted as (update line set shipped = 3, asked_through = null where number = 1)
        insert into shipment (order_id, line_number, units, shipped_on)
        values (1, 1, 3, {day_0})
        """,
    ]
    for change in changes {
      expect write_directly(change) == :broke("deadline_follows_gifts_last_day")
    }
  })
}

test "the database keeps a time to answer from being shortened, or from lasting over a week" {
  with_server(() => {
    _ = new_sale([9, 14])
    expect write_directly("update line set held_through = accepted_through + 8") fails _
    expect write_directly("update line set held_through = accepted_through + 7") is :saved
    expect write_directly("update line set held_through = accepted_through + 6")
      == :broke("time_to_answer_is_kept")
    expect write_directly("update line set held_through = null") == :broke("time_to_answer_is_kept")
  })
}

fn untie_directly(day: Int, gift: Int? = none, own: Int = 14) -> Outcome {
  write_directly("""
    with moved as (
      update line set accepted_through = {day_0} + {day}::int, gift = {gift},
        own_through = {day_0} + {own}::int,
        gift_deadline = (select accepted_through from line where number = {gift})
      where number = 2)
    insert into consent (order_id, line_number, accepted_through, accepted_by)
    values (1, 2, {day_0} + {day}::int, 'untie')
    """)
}

fn mark_directly(notice: Int) -> Outcome {
  write_directly("update notice set sent_on = {day_0} where number = {notice}")
}

fn ship_directly(day: Int) -> Outcome {
  write_directly("""
    with counted as (update line set shipped = shipped + 1 where number = 1)
    insert into shipment (order_id, line_number, units, shipped_on)
    values (1, 1, 1, {day_0} + {day}::int)
    """)
}

fn accept_directly(day: Int, basis: Str, notice: Int = 1) -> Outcome {
  write_directly("""
    with moved as (
      update line set accepted_through = {day_0} + {day}::int, accepted_by = {basis},
        asked_through = null, pending_through = null
      where number = 1),
    followed as (update line set gift_deadline = {day_0} + {day}::int where gift = 1)
    insert into consent (order_id, line_number, accepted_through, accepted_by, notice_number)
    values (1, 1, {day_0} + {day}::int, {basis}, {notice})
    """)
}

fn tie_directly(day: Int, gift: Int?) -> Outcome {
  write_directly("""
    with moved as (
      update line set accepted_through = {day_0} + {day}::int, accepted_by = 'tie', gift = {gift},
        own_through = promised_on, own_by = 'promise',
        gift_deadline = (select accepted_through from line where number = {gift})
      where number = 2)
    insert into consent (order_id, line_number, accepted_through, accepted_by)
    values (1, 2, {day_0} + {day}::int, 'tie')
    """)
}

fn cancel_directly(number: Int, units: Int, cents: Int) -> Outcome {
  write_directly("""
    with canceled as (
      update line set canceled_for = 'shop_canceled', gift_deadline = null where number = {number})
    insert into refund (order_id, line_number, units, cents, reason, due_on)
    values (1, {number}, {units}, {cents}, 'shop_canceled', {day_0})
    """)
}
