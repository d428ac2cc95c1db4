const policy = Policy { short_delay_days: 30 }

// The order's lines. Each has a product of its own, with the same number.
const gift = 1
const strap = 2
const card = 3

fn day(n: Int) -> Date {
  Date { year: 2027, month: 12, day: 10 }.plus_days(n) else panic("that's within the calendar")
}

// Returns the lines on a day when each product is expected on the day that's given for it, once any
// pending notices have been sent.
fn on_day(lines: Lines, today: Int, days: [Int]) -> Lines {
  expected = Map.of([gift, strap, card], n => (n, day(days[n - 1])))
  var now = caught_up(lines, expected, day(today), policy)
  for n in [gift, strap, card] {
    if now[n].pending_through is not none {
      now = after(now, n, :mark_sent(now[n].notice_count), day(today))
    }
  }

  now
}

fn act(lines: Lines, number: Int, action: Action) -> Lines { after(lines, number, action, day(0)) }

// Everything was promised for day 0, and the gift has slipped to this day.
fn slipped_to(n: Int) -> Lines {
  lines = Map.of([gift, strap, card], each => (each, Line.new(each, each, 2, 100, day(0))))
  on_day(lines, 0, [n, 0, 0])
}

fn with_strap(lines: Lines) -> Lines { act(lines, strap, :tie(gift)) }

fn refunded(lines: Lines) -> List<Int> { lines.map((_, line) => line.refunded_units()) }

test "an accessory waits as long as its gift may, and ships once the gift has begun to" {
  lines = with_strap(slipped_to(20))
  expect lines[strap].accepted_through == day(20) and lines[strap].accepted_by == :tie
  expect act(lines, strap, :ship(1)) fails :waits_for_gift
  expect act(act(lines, gift, :ship(1)), strap, :ship(2))[strap].shipped == 2
}

test "a tie isn't a yes to the gift's notice, but that yes covers the accessory" {
  lines = with_strap(slipped_to(40))
  expect lines.all((_, line) => line.accepted_through == day(0))
  expect act(lines, gift, :accept(1)).map((_, line) => line.accepted_through)
    == [day(40), day(40), day(0)]
}

test "an accessory's own longer delay needs its own yes" {
  lines = on_day(with_strap(slipped_to(10)), 0, [10, 15, 0])
  expect lines[strap].accepted_through == day(10) and lines[strap].asked_through == some(day(15))

  accepted = act(on_day(lines, 0, [12, 15, 0]), gift, :accept(2))[strap]
  expect accepted.accepted_through == day(12) and accepted.asked_through == some(day(15))
}

test "canceling a gift refunds its accessory's unshipped units, and not the other way around" {
  lines = with_strap(act(slipped_to(20), strap, :ship(1)))
  expect refunded(act(lines, gift, :cancel(:customer_asked))) == [2, 1, 0]
  expect refunded(act(act(lines, gift, :ship(1)), gift, :cancel(:customer_asked))) == [1, 1, 0]
  expect refunded(act(lines, strap, :cancel(:customer_asked))) == [0, 1, 0]
  expect act(act(lines, gift, :ship(2)), gift, :cancel(:customer_asked)) fails :line_closed
}

test "a gift that runs out takes its accessory along, even one that could have waited" {
  lines = on_day(with_strap(on_day(slipped_to(40), 0, [40, 20, 20])), 1, [40, 20, 20])
  expect refunded(lines) == [2, 2, 0] and lines[strap].canceled_for == some(:gift_canceled)
}

test "an accessory that's untied ships and is canceled by itself" {
  lines = act(with_strap(slipped_to(20)), strap, :untie)
  expect act(lines, strap, :ship(1))[strap].accepted_through == day(7)
  expect refunded(act(lines, gift, :cancel(:customer_asked))) == [2, 0, 0]
}

test "an accessory that's tied again goes with its new gift, and not its old one" {
  lines = act(with_strap(on_day(slipped_to(20), 0, [20, 0, 10])), strap, :tie(card))
  expect lines[strap].accepted_through == day(10)
  expect refunded(act(lines, gift, :cancel(:customer_asked))) == [2, 0, 0]
  expect refunded(act(lines, card, :cancel(:customer_asked))) == [0, 2, 2]
}

test "a gift has to be open and delayed, and ties don't chain" {
  expect with_strap(slipped_to(0)) fails :gift_not_delayed
  expect with_strap(act(slipped_to(20), gift, :ship(2))) fails :line_closed

  lines = with_strap(on_day(slipped_to(20), 0, [20, 20, 20]))
  expect act(lines, card, :tie(9)) fails :no_such_line
  expect act(lines, card, :tie(each(card, strap))) fails :chained_tie
  expect act(lines, gift, :tie(each(card, strap))) fails :chained_tie
}

// ## Refusals

// One line of 3, which was promised for day 0 and has slipped to each of these days in turn.
fn one_line(slips: [Int]) -> Lines {
  var line = Line.new(1, product_id: 1, quantity: 3, unit_cents: 250, day(0))
  for n in slips { line = line.expecting(day(n), today: day(0), policy) }
  Map.of_pairs([(1, line)])
}

test "a yes to an old notice is refused, even if its date has come back" {
  lines = one_line([40, 50, 40])
  expect act(lines, 1, :accept(each(1, 2))) fails :notice_replaced
  expect act(lines, 1, :accept(3))[1].accepted_through == day(40)
}

test "after the accepted day, nothing ships and neither a mark nor a yes helps" {
  expect act(one_line([]), 1, :ship(3))[1].shipped == 3
  expect after(one_line([]), 1, :ship(1), day(1)) fails :consent_ran_out
  expect after(one_line([each(1, 30)]), 1, :mark_sent(1), day(1)) fails :nothing_to_send
  expect after(one_line([40]), 1, :accept(1), day(1)) fails :consent_ran_out
}

test "a line ships no more units than it has left, and none once it's canceled" {
  lines = act(one_line([]), 1, :ship(1))
  expect act(lines, 1, :ship(3)) fails :too_many_units
  expect act(act(lines, 1, :cancel(:customer_asked)), 1, :ship(1)) fails :line_closed
}

test "a shipment that has several reasons to be refused gets the first of them" {
  lines = with_strap(act(slipped_to(40), gift, :mark_sent(1)))
  expect after(lines, strap, :ship(3), day(8)) fails :consent_ran_out
  expect after(
    act(lines, gift, :cancel(:customer_asked)),
    strap,
    :ship(3),
    day(1),
  ) fails :line_closed
  expect after(lines, strap, :ship(3), day(1)) fails :on_hold
  expect act(lines, strap, :ship(3)) fails :waits_for_gift
  expect act(act(lines, gift, :ship(1)), strap, :ship(3)) fails :too_many_units
}

test "so does a tie, whose own line is looked at before its gift" {
  lines = slipped_to(20)
  closed = act(lines, card, :cancel(:customer_asked))
  expect act(closed, card, :tie(9)) fails :line_closed
  expect act(with_strap(closed), gift, :tie(9)) fails :no_such_line
  expect act(with_strap(closed), gift, :tie(card)) fails :line_closed
  expect act(with_strap(lines), gift, :tie(card)) fails :chained_tie
  expect act(lines, gift, :tie(card)) fails :gift_not_delayed
}
