// Starts the server on data that older versions saved.
import keys
import sql
import server/scenarios
import server/test_db
import ./database
import ./days { date_of, day_0 }
import ./main
import ./scene {
  Sale, accepted_date, accepted_notices, begin_day, send_units, staff, test_keys, with_token,
  worklist,
}

with scenarios
with Keys, keys.KeyChecks = test_keys()

// ## Accounts

test "an upgrade ends a token that an older build stored for the first account" {
  stored: Sql = "update account set token_hash = sha256(convert_to('old ' || id, 'UTF8'))"
  added: Sql = "insert into account (name, role) values ('sam', 'staff')"
  test_db.run(
    main.main,
    database.before_orders,
    autostart: false,
    settings: ["PORT=8090"],
    inserts: [added, stored],
    () => {
      // So many migrations take over 10 s of simulated time, which is all that a scene's own start
      // allows.
      _server = scenarios.start_command("")
      expect scenarios.becomes_true(1m, () => staff().get("/orders").end is :status(200))
      expect with_token("admin", "old 1").get("/orders").status() == 401
      expect with_token("sam", "old 2").get("/orders").status() == 200
    },
  )
}

// ## Ties from before lines kept own dates and deadlines

// Everything was promised for day 10. Line 1 is the gift, and a yes accepted day 184 for it.
// Silence accepted day 19 for lines 3 and 4, and then a yes accepted day 61 for line 4.
const delayed: Sql = """
  insert into account (name, role, token_hash) values ('ann', 'customer', sha256('ann'));
  insert into product (sku, expected_on) values ('train', {day_0} + 184), ('track', {day_0} + 10);
  insert into orders (customer_id, reference, review_at) values (2, 'A-1', null);
  insert into line (order_id, number, product_id, quantity, unit_cents, promised_on,
    accepted_through, accepted_by, notice_count, shipped)
  select 1, number, least(number, 2), 3, 250, {day_0} + 10, {day_0} + 10, 'promise', 0, 0
  from generate_series(1, 6) number;

  update line set notice_count = 1, asked_through = {day_0} + 184 where number = 1;
  update line set notice_count = 1, asked_through = {day_0} + 19 where number in (3, 4);
  {accept_delays};
  update line set notice_count = 2, asked_through = {day_0} + 61 where number = 4;
  {accept_delays}
  """

const accept_delays: Sql = """
  with moved as (
    update line set accepted_through = asked_through, asked_through = null,
      accepted_by = case asked_through when {day_0} + 19 then 'silence' else 'yes' end
    where asked_through is not null returning *),
  told as (
    insert into notice (order_id, line_number, number, expected_on, needs_yes, issued_on)
    select 1, number, notice_count, accepted_through, accepted_by = 'yes', {day_0} from moved)
  insert into consent (order_id, line_number, accepted_through, accepted_by, notice_number)
  select 1, number, accepted_through, accepted_by, notice_count from moved
  """

// The other lines were all tied to the gift. Then line 5 was untied, and line 6 was shipped.
const tied: Sql = """
  with moved as (
    update line set gift = 1, accepted_through = {day_0} + 184, accepted_by = 'tie'
    where number > 1 returning number)
  insert into consent (order_id, line_number, accepted_through, accepted_by)
  select 1, number, {day_0} + 184, 'tie' from moved;

  update line set gift = null where number = 5;
  with sent as (
    update line set shipped = case number when 1 then 1 else 3 end
    where number in (1, 6) returning number, shipped)
  insert into shipment (order_id, line_number, units, shipped_on)
  select 1, number, shipped, {day_0} from sent
  """

fn with_old_order(then: [Sql] = [], scene: fn(Sale)) {
  test_db.run(main.main, database.before_untying, inserts: [delayed, tied] + then, () => {
    scene(Sale { id: 1, customer: with_token("ann", "ann"), product_ids: [1, 2, 2, 2, 2, 2] })
  })
}

test "an upgrade moves no date, and untying an older tie gives the line's own date back" {
  with_old_order(sale => {
    for number in 2..=6 {
      expect accepted_date(sale.show(), number) == (date_of(184), "tie")
    }

    expect accepted_date(sale.untie(2), 2) == (date_of(10), "promise")
    expect accepted_date(sale.untie(3), 3) == (date_of(19), "silence")
    expect accepted_date(sale.untie(4), 4) == (date_of(61), "yes")
  })
}

test "a line that was untied before the upgrade keeps its date, until it's tied and untied again" {
  with_old_order(sale => {
    expect accepted_date(sale.untie(5), 5) == (date_of(184), "tie")
    expect accepted_date(sale.tie(5, to: 1), 5) == (date_of(184), "tie")
    expect accepted_date(sale.untie(5), 5) == (date_of(10), "promise")
  })
}

test "an older tie's accessory is listed by its gift's deadline, with no write to its order" {
  promised_later: Sql = """
    insert into line (order_id, number, product_id, quantity, unit_cents, promised_on,
      accepted_through, accepted_by, notice_count, shipped, gift)
    values (1, 7, 2, 3, 250, {day_0} + 275, {day_0} + 275, 'promise', 0, 0, 1)
    """
  with_old_order(then: [promised_later], _ => {
    expect worklist("may-ship") == [1, 2, 3, 4, 5, 7].map(number => (1, number))
    expect staff().get("/worklists/may-ship").text_at("items.5.deadline") == date_of(184)
  })
}

test "the accessories of a gift that had fully shipped before the upgrade stay tied" {
  arrived: Sql = """
    with sent as (update line set shipped = 3 where number = 1)
    insert into shipment (order_id, line_number, units, shipped_on) values (1, 1, 2, {day_0});
    update orders set review_at = now()
    """
  with_old_order(then: [arrived], sale => {
    scenarios.wait(2s)
    order = send_units(sale.id, 3, units: 3, key: "a")
    expect order.int_at("lines.1.gift") == 1 and accepted_date(order, 2) == (date_of(184), "tie")
  })
}

// ## Notices from before they were marked

// Both lines were promised for day 5. Silence accepted day 20 for the first, and the second is
// being asked about day 60.
const noticed: Sql = """
  insert into account (name, role, token_hash) values ('ann', 'customer', sha256('ann'));
  insert into product (sku, expected_on) values ('train', {day_0} + 20), ('track', {day_0} + 60);
  insert into orders (customer_id, reference, review_at) values (2, 'A-1', {day_0} + 6);
  insert into line (order_id, number, product_id, quantity, unit_cents, promised_on,
    accepted_through, accepted_by, notice_count, asked_through, shipped)
  values (1, 2, 2, 3, 2500, {day_0} + 5, {day_0} + 5, 'promise', 1, {day_0} + 60, 0);

  with added as (
    insert into line (order_id, number, product_id, quantity, unit_cents, promised_on,
      accepted_through, accepted_by, notice_count, shipped)
    values (1, 1, 1, 3, 2500, {day_0} + 5, {day_0} + 20, 'silence', 1, 0)),
  told as (
    insert into notice (order_id, line_number, number, expected_on, needs_yes, issued_on)
    values (1, 1, 1, {day_0} + 20, false, {day_0} - 2), (1, 2, 1, {day_0} + 60, true, {day_0} - 1))
  insert into consent (order_id, line_number, accepted_through, accepted_by, notice_number)
  values (1, 1, {day_0} + 20, 'silence', 1)
  """

fn with_old_notices(scene: fn(Sale)) {
  test_db.run(main.main, database.before_marking, inserts: [noticed], () => {
    scene(Sale { id: 1, customer: with_token("ann", "ann"), product_ids: [1, 2] })
  })
}

test "an older notice counts as sent when it was issued, and gives no time" {
  with_old_notices(sale => {
    notices = sale.customer.get("/notices")
    expect notices.text_at("items.0.sent_on") == date_of(-2)
    expect notices.text_at("items.1.sent_on") == date_of(-1)
    expect worklist("to-send").is_empty()

    sale.slip(1, to: 21)
    expect accepted_date(sale.show(), 1) == (date_of(20), "silence")
    expect sale.notice_statuses() == ["accepted", "needs_answer", "needs_answer"]

    begin_day(4)
    expect sale.notice(2).mark().body == notices.json_at("items.1")
    expect sale.notice(2).mark().text_at("answer_by") == date_of(5)
    begin_day(6)
    scenarios.wait(2s)
    expect sale.show().int_at("lines.1.refunded_cents") == 7500
  })
}

test "each older notice is a batch of its own, and comes before any new one" {
  with_old_notices(sale => {
    expect accepted_notices(sale.notice(1).accept_order()).is_empty()
    sale.slip(1, to: 21)
    expect accepted_notices(sale.notice(3).accept_order()) == [2, 3]
  })
}
