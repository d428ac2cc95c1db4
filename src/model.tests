// A plain model of the shop, written from SPEC.md and NOTES.md. It shares no code with the server.
// Its products, orders and lines are numbered from 0, and its days are those of days.tests.
import format
import json { Json }
import ./days { date_of }

pub const short_delay = 3
pub const quantity = 2
pub const product_count = 3

pub type Shopper = ann | bo

// The product of each line that they order, and in how many days it's promised.
pub fn basket(shopper: Shopper) -> List<(Int, Int)> {
  match shopper {
    :ann => [(0, 3), (1, 4), (2, 8)]
    :bo => [(1, 5), (0, 2), (0, 6)]
  }
}

pub fn price_of(order: Int, at: Int) -> Int { 100 + 10 * order + at }

pub type OrderIndex = Int where 0 <= it <= 2
pub type LineIndex = Int where 0 <= it <= 2
pub type Product = Int where 0 <= it < product_count
pub type Days = Int where 0 <= it <= 20
type ShipUnits = Int where 1 <= it <= 2
type FewDays = Int where 1 <= it <= 3

pub type Action =
  | ship(ShipUnits)
  | cancel(by_staff: Bool)
  | mark(is_stale: Bool)
  | accept(is_stale: Bool)
  | accept_order(is_stale: Bool)
  | tie(gift: LineIndex)
  | untie

pub type Step =
  | expect_in(Product, Days)
  | pass(FewDays)
  | order(Shopper)
  | act(OrderIndex, LineIndex, Action)

// ## A line

data Notice {
  day: Int,
  issued: Int,
  batch: Int,  // the number of the step that caused it
  needs_yes: Bool,
  accepted_by: Text? = none,
  sent: Int? = none,
}

data Refund { units: Int, reason: Text, due: Int, has_run_out: Bool }

pub data ModelLine {
  product: Int,
  price: Int,
  promised: Int,
  accepted: Int,
  accepted_by: Text = "promise",
  answer_through: Int = 0,
  notices: List<Notice> = [],
  latest_is_live: Bool = false,  // whether its latest notice is, unless its day has been accepted
  shipped: Int = 0,
  refund: Refund? = none,
  gift: Int? = none,
}

fn ModelLine.left(self) -> Int {
  if @refund is none { quantity - @shipped } else { 0 }
}

fn ModelLine.is_on_hold(self, today: Int) -> Bool { @left() > 0 and @accepted < today }

// The day in its live notice.
fn ModelLine.proposed(self) -> Int? {
  latest = try @notices.last()
  if @latest_is_live and @left() > 0 and latest.day > @accepted { latest.day } else { none }
}

// The day that it needs a yes for.
fn ModelLine.asked(self) -> Int? {
  if (try @notices.last()).needs_yes { @proposed() } else { none }
}

fn ModelLine.wait_through(edit self, day: Int, by: Str) {
  if @left() == 0 or day <= @accepted { return }
  @accepted = day
  @accepted_by = by
}

// The latest day that was promised or accepted for the line itself, and how.
fn ModelLine.own_day(self) -> (Int, Text) {
  var days: List<(Int, Text)> = [(@promised, "promise")]
  for notice in @notices {
    if notice.accepted_by is some(by) { days.push((notice.day, by)) }
  }

  days.max() else panic("it has a promised day")
}

fn ModelLine.untie(edit self, today: Int) {
  if @gift is none { return }
  (own, by) = @own_day()
  @latest_is_live = @proposed() is not none  // A notice that the tie closed stays closed.
  @gift = none
  @accepted = min(@accepted, max(own, today + 7))
  @accepted_by = if @accepted == own { by } else { "tie" }
}

fn ModelLine.hear(edit self, day: Int, today: Int, step: Int) {
  if @left() == 0 or @proposed() == some(day) { return }
  @latest_is_live = day > @accepted
  if not @latest_is_live { return }

  is_first = @notices.all(notice => notice.sent is none and notice.accepted_by is none)
  is_silent = is_first and @accepted == @promised and day - @promised <= short_delay
  @notices.push(Notice { day, issued: today, batch: step, needs_yes: not is_silent })
}

fn ModelLine.can_mark(self, is_stale: Bool) -> Bool {
  notice = @notices[@notices.size - if is_stale { 2 } else { 1 }]
  notice.sent is not none or (not is_stale and @proposed() is not none)
}

fn ModelLine.cancel(edit self, reason: Str, today: Int, has_run_out: Bool = false) {
  if @left() > 0 {
    @refund = Refund { units: @left(), reason, due: today, has_run_out }
  }
}

fn ModelLine.why_closed(self) -> List<Text> {
  if @refund is some(refund) and refund.has_run_out { return ["consent_ran_out"] }
  refused_if(@left() == 0, "line_closed")
}

fn refused_if(is_refused: Bool, code: Str) -> List<Text> {
  if is_refused { [code] } else { [] }
}

// ## An order

pub data Order { shopper: Shopper, lines: List<ModelLine> }

fn Order.waits_for_gift(self, at: Int) -> Bool {
  @lines[at].gift is some(gift) and @lines[gift].shipped == 0
}

// Returns the code of each reason to refuse the action. The server may give any of them.
pub fn Order.refusals(self, at: Int, action: Action, today: Int) -> List<Text> {
  if action is :mark(is_stale) {
    return refused_if(not @lines[at].can_mark(is_stale), "nothing_to_send")
  }

  if action is :ship(_) and @lines[at].is_on_hold(today) { return ["on_hold"] }
  @lines[at].why_closed() + match action {
    :cancel(_) | :mark(_) | :untie => List<Text>()
    :accept(is_stale) | :accept_order(is_stale) => refused_if(is_stale, "notice_replaced")
    :ship(units) => refused_if(@waits_for_gift(at), "waits_for_gift")
      + refused_if(@lines[at].shipped + units > quantity, "too_many_units")
    :tie(gift) => {
      is_a_gift = @lines.any(line => line.left() > 0 and line.gift == some(at))
      @lines[gift].why_closed()
        + refused_if(@lines[gift].notices.is_empty(), "gift_not_delayed")
        + refused_if(at == gift or is_a_gift or @lines[gift].gift is not none, "chained_tie")
    }
  }
}

fn Order.act(edit self, at: Int, action: Action, today: Int) {
  if not @refusals(at, action, today).is_empty() { return }
  match action {
    :ship(units) => @ship(at, units, today)
    :cancel(by_staff) =>
      @lines[at].cancel(if by_staff { "shop_canceled" } else { "customer_asked" }, today)
    :mark(is_stale) => if not is_stale { @mark(at, today) }
    :accept(_) => @accept(at, "yes")
    :accept_order(_) => for each in @taking_yes(at) { @accept(each, "yes") }
    :tie(gift) => {
      if @lines[at].gift == some(gift) { return }
      (day, time) = (@lines[gift].accepted, @lines[gift].answer_through)
      @lines[at].untie(today)
      @lines[at].gift = gift
      @lines[at].wait_through(day, "tie")
      @lines[at].answer_through = max(@lines[at].answer_through, time)
    }
    :untie => @lines[at].untie(today)
  }
}

fn Order.ship(edit self, at: Int, units: Int, today: Int) {
  @lines[at].shipped += units
  if @lines[at].shipped < quantity { return }
  for edit line in @lines {
    has_answer_by = line.proposed() is not none and line.notices.last()?.sent is not none
    if line.gift == some(at) and line.left() > 0 and not has_answer_by { line.untie(today) }
  }
}

fn Order.mark(edit self, at: Int, today: Int) {
  edit notice = @lines[at].notices[@lines[at].notices.size - 1]
  if notice.sent is not none { return }
  notice.sent = today
  if not notice.needs_yes { return @accept(at, "silence") }

  time = min(notice.day, min(today + 7, @lines[at].accepted + 7))
  for i, edit line in @lines {
    if i == at or line.gift == some(at) { line.answer_through = max(line.answer_through, time) }
  }
}

fn Order.accept(edit self, at: Int, by: Str) {
  day = @lines[at].proposed() else return
  @lines[at].notices[@lines[at].notices.size - 1].accepted_by = by
  @lines[at].wait_through(day, by)
  for edit line in @lines {
    if line.gift == some(at) { line.wait_through(day, "tie") }
  }
}

// Returns the lines that take a yes for the whole order, accessories first, if it names this line's
// latest notice.
pub fn Order.taking_yes(self, at: Int) -> List<Int> {
  named = @lines[at].notices.last() else panic("it has a notice to name")
  List
    .filled_by(@lines.size, i => i)
    .filter(i => @lines[i].proposed() is not none)
    .filter(i => i == at or @lines[i].notices.last()?.sent is not none)
    .filter(i => @lines[i].notices.all(notice => notice.batch <= named.batch))
    .sorted_by(i => @lines[i].gift is none)
}

fn Order.run_out(edit self, today: Int) {
  for edit line in @lines {
    if line.accepted < today and line.answer_through < today {
      line.cancel("consent_ran_out", today, has_run_out: true)
    }
  }

  for at in 0..@lines.size {
    if @lines[at].gift is some(gift) and @lines[gift].refund is some(Refund { has_run_out, .. }) {
      @lines[at].cancel("gift_canceled", today, has_run_out)
    }
  }
}

// What happens with nobody asking.
fn Order.settle(edit self, expected: [Int], today: Int, step: Int) {
  @run_out(today)
  for edit line in @lines { line.hear(expected[line.product], today, step) }
}

// Finds the last day on which a line is still open if nobody acts, by letting the days go by.
fn Order.deadline(self, at: Int) -> Int? {
  if @lines[at].left() == 0 { return none }
  var later = copy self, day = 0
  loop {
    later.run_out(day + 1)
    if later.lines[at].left() == 0 { return day }
    day += 1
  }
}

// ## The shop

pub data Model { today: Int = 0, steps: Int = 0, expected: List<Int>, orders: List<Order> = [] }

pub fn new_model() -> Model { Model { expected: List.filled(product_count, 0) } }

pub fn Model.take_step(edit self, step: Step) {
  match step {
    :expect_in(product, days) => @expected[product] = @today + days
    :pass(days) => @today += days
    :order(shopper) => {
      var lines = List<ModelLine>()
      for at, (product, days) in basket(shopper) {
        (price, promised) = (price_of(@orders.size, at), @today + days)
        lines.push(ModelLine { product, price, promised, accepted: promised })
      }

      @orders.push(Order { shopper, lines })
    }
    :act(order, at, action) => @orders[order].act(at, action, @today)
  }

  @steps += 1
  for edit order in @orders { order.settle(@expected, @today, @steps) }
}

// ## What the server should show

pub data ShownLine is Json {
  status: Text,
  accepted_through: Text,
  accepted_by: Text,
  deadline: Text?,
  asked_through: Text?,
  gift: Int?,
  shipped: Int,
  canceled_for: Text?,
  refunded_cents: Int,
}

pub data ShownNotice is Json {
  order_id: Int,
  line_number: Int,
  number: Int,
  expected_on: Text,
  needs_yes: Bool,
  issued_on: Text,
  sent_on: Text?,
  status: Text,
  answer_by: Text?,
}

pub data ShownItem is Json {
  order_id: Int,
  number: Int,
  accepted_through: Text,
  deadline: Text?,
  asked_through: Text?,
  ship_by: Text?,
}

pub data ShownToSend is Json {
  notice: format.Flat<ShownNotice>,
  customer_name: Text,
  sku: Text,
  units: Int,
  deadline: Text,
}

pub data ShownRefund is Json {
  order_id: Int,
  line_number: Int,
  units: Int,
  cents: Int,
  reason: Text,
  due_on: Text,
}

pub fn Order.shown_lines(self, today: Int) -> List<ShownLine> {
  List.filled_by(@lines.size, at => @shown_line(at, today))
}

fn Order.shown_deadline(self, at: Int) -> Text? { @deadline(at).map(day => date_of(day)) }

fn Order.shown_line(self, at: Int, today: Int) -> ShownLine {
  line = @lines[at]
  ShownLine {
    status: if line.is_on_hold(today) {
      "on_hold"
    } else if line.left() > 0 {
      "open"
    } else if line.refund is none {
      "shipped"
    } else {
      "canceled"
    },
    accepted_through: date_of(line.accepted),
    accepted_by: line.accepted_by,
    deadline: @shown_deadline(at),
    asked_through: line.asked().map(day => date_of(day)),
    gift: line.gift.map(gift => gift + 1),
    shipped: line.shipped,
    canceled_for: line.refund?.reason,
    refunded_cents: (line.refund?.units else 0) * line.price,
  }
}

pub fn Order.shown_notices(self, order_id: Int) -> List<ShownNotice> {
  var shown = List<ShownNotice>()
  for at, line in @lines {
    for i, notice in line.notices {
      is_live = i == line.notices.size - 1 and line.proposed() is not none
      shown.push(ShownNotice {
        order_id,
        line_number: at + 1,
        number: i + 1,
        expected_on: date_of(notice.day),
        needs_yes: notice.needs_yes,
        issued_on: date_of(notice.issued),
        sent_on: notice.sent.map(day => date_of(day)),
        status: if notice.accepted_by is not none {
          "accepted"
        } else if is_live {
          if notice.needs_yes { "needs_answer" } else { "pending" }
        } else {
          "closed"
        },
        answer_by: if is_live and notice.needs_yes { @shown_deadline(at) } else { none },
      })
    }
  }

  shown
}

pub fn Order.shown_refunds(self, order_id: Int) -> List<ShownRefund> {
  var shown = List<ShownRefund>()
  for at, line in @lines {
    Refund { units, reason, due, .. } = line.refund else continue
    cents = units * line.price
    shown.push(ShownRefund {
      order_id,
      line_number: at + 1,
      units,
      cents,
      reason,
      due_on: date_of(due),
    })
  }

  shown
}

pub fn Model.to_send(self, product: Int?) -> List<ShownToSend> {
  listed = @lines_where(product, (order, at) => {
    order.lines[at].proposed() is not none and order.lines[at].notices.last()?.sent is none
  })

  listed.map(((deadline, i, at)) => {
    (order, line) = (@orders[i], @orders[i].lines[at])
    notice = order.shown_notices(i + 1).last_where(notice => notice.line_number == at + 1)
    ShownToSend {
      notice: format.Flat(notice else panic("it has a live notice")),
      customer_name: order.shopper.name,
      sku: "product {line.product}",
      units: line.left(),
      deadline: date_of(deadline),
    }
  })
}

pub fn Model.may_ship(self, product: Int?) -> List<ShownItem> {
  listed = @lines_where(product, (order, at) => {
    not order.lines[at].is_on_hold(@today) and not order.waits_for_gift(at)
  })

  listed
    .map(((deadline, i, at)) => (min(deadline, @orders[i].lines[at].accepted), i, at))
    .sorted()
    .map(((ship_by, i, at)) => ShownItem { ..@shown_item(i, at), ship_by: date_of(ship_by) })
}

pub fn Model.needs_answer(self, product: Int?) -> List<ShownItem> {
  @lines_where(product, (order, at) => order.lines[at].asked() is not none)
    .map(((_, i, at)) => @shown_item(i, at))
}

// Returns the deadline, order and place of each such open line, sorted by those.
fn Model.lines_where(
  self,
  product: Int?,
  is_listed: fn(Order, Int) -> Bool,
) -> List<(Int, Int, Int)> {
  var listed = List<(Int, Int, Int)>()
  for i, order in @orders {
    for at, line in order.lines {
      if is_listed(order, at) and (product is none or product == some(line.product)) {
        listed.push((order.deadline(at) else continue, i, at))
      }
    }
  }

  listed.sorted()
}

fn Model.shown_item(self, i: Int, at: Int) -> ShownItem {
  line = @orders[i].shown_line(at, @today)
  ShownItem {
    order_id: i + 1,
    number: at + 1,
    accepted_through: line.accepted_through,
    deadline: line.deadline,
    asked_through: line.asked_through,
    ship_by: none,
  }
}
