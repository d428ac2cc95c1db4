// A plain model of one order, written from SPEC.md and NOTES.md. It shares no code with the server.
// Days are counted from March 1, and the lines are numbered from 0.
import json { Json }
import time { Date }

pub const short_delay = 3
pub const quantity = 2
pub const promised_days = [3, 4, 8]

pub fn date_of(day: Int) -> Text {
  "{Date { year: 2027, month: 3, day: 1 }.plus_days(day) else panic("that's within the calendar")}"
}

pub type LineIndex = Int where 0 <= it <= 2
type Days = Int where 0 <= it <= 12
type ShipUnits = Int where 1 <= it <= 2
type FewDays = Int where 1 <= it <= 3

pub type Step =
  | expect_in(LineIndex, Days)
  | pass(FewDays)
  | ship(LineIndex, ShipUnits)
  | cancel(LineIndex)
  | accept(LineIndex, is_stale: Bool)
  | tie(accessory: LineIndex, gift: LineIndex)
  | untie(LineIndex)

// ## A line

data Notice { day: Int, issued: Int, needs_yes: Bool, is_accepted: Bool }
data Refund { units: Int, reason: Text, due: Int }

pub data ModelLine {
  price: Int,
  promised: Int,
  last_day: Int,
  agreed_by: Text = "promise",
  notices: List<Notice> = [],
  is_asking: Bool = false,
  shipped: Int = 0,
  refund: Refund? = none,
  gift: Int? = none,
}

fn ModelLine.left(self) -> Int {
  if @refund is none { quantity - @shipped } else { 0 }
}

// The day that it needs a yes for.
fn ModelLine.asked(self) -> Int? {
  latest = try @notices.last()
  if @is_asking and @left() > 0 and latest.day > @last_day { latest.day } else { none }
}

fn ModelLine.agree(edit self, day: Int, by: Str) {
  if @left() == 0 or day <= @last_day { return }
  @last_day = day
  @agreed_by = by
}

fn ModelLine.hear(edit self, day: Int, today: Int) {
  if @left() == 0 or @asked() == some(day) { return }
  @is_asking = day > @last_day
  if not @is_asking { return }

  is_silent = @notices.is_empty() and @agreed_by == "promise" and day - @promised <= short_delay
  @notices.push(Notice { day, issued: today, needs_yes: not is_silent, is_accepted: is_silent })
  if is_silent { @agree(day, "silence") }
}

fn ModelLine.cancel(edit self, reason: Str, today: Int) {
  if @left() > 0 { @refund = Refund { units: @left(), reason, due: today } }
}

fn ModelLine.why_closed(self) -> List<Text> {
  if @refund is some(refund) and refund.reason == "consent_ran_out" { return ["consent_ran_out"] }
  refused_if(@left() == 0, "line_closed")
}

fn refused_if(is_refused: Bool, code: Str) -> List<Text> {
  if is_refused { [code] } else { [] }
}

// ## An order

pub data Model { today: Int, lines: List<ModelLine> }

pub fn new_model() -> Model {
  lines = promised_days.map(day => ModelLine { price: 100 + day, promised: day, last_day: day })
  Model { today: 0, lines }
}

fn Model.is_held(self, at: Int) -> Bool {
  @lines[at].gift is some(gift) and @lines[gift].shipped == 0
}

pub fn Model.may_ship(self, at: Int) -> Bool { @lines[at].left() > 0 and not @is_held(at) }
pub fn Model.needs_answer(self, at: Int) -> Bool { @lines[at].asked() is not none }

// Returns the code of each reason to refuse the step. The server may give any of them.
pub fn Model.refusals(self, step: Step) -> List<Text> {
  match step {
    :expect_in(_, _) | :pass(_) => []
    :cancel(at) | :untie(at) => @lines[at].why_closed()
    :accept(at, is_stale) => @lines[at].why_closed() + refused_if(is_stale, "notice_replaced")
    :ship(at, units) => @lines[at].why_closed()
      + refused_if(@is_held(at), "waits_for_gift")
      + refused_if(@lines[at].shipped + units > quantity, "too_many_units")
    :tie(at, gift) => {
      is_a_gift = @lines.any(line => line.left() > 0 and line.gift == some(at))
      @lines[at].why_closed()
        + @lines[gift].why_closed()
        + refused_if(@lines[gift].notices.is_empty(), "gift_not_delayed")
        + refused_if(at == gift or is_a_gift or @lines[gift].gift is not none, "chained_tie")
    }
  }
}

// The step has to be one that isn't refused.
pub fn Model.take_step(edit self, step: Step) {
  match step {
    :expect_in(at, days) => @lines[at].hear(@today + days, @today)
    :pass(days) => {
      @today += days
      for edit line in @lines {
        if line.last_day < @today { line.cancel("consent_ran_out", @today) }
      }
    }
    :ship(at, units) => @lines[at].shipped += units
    :cancel(at) => @lines[at].cancel("customer_asked", @today)
    :accept(at, _) => @accept(at)
    :tie(at, gift) => {
      day = @lines[gift].last_day
      @lines[at].gift = gift
      @lines[at].agree(day, "tie")
    }
    :untie(at) => @lines[at].gift = none
  }

  for at in 0..3 {
    if @lines[at].gift is some(gift) and @lines[gift].refund is not none {
      @lines[at].cancel("gift_canceled", @today)
    }
  }
}

fn Model.accept(edit self, at: Int) {
  day = @lines[at].asked() else return
  @lines[at].notices[@lines[at].notices.size - 1].is_accepted = true
  @lines[at].agree(day, "yes")
  for edit line in @lines {
    if line.gift == some(at) { line.agree(day, "tie") }
  }
}

// ## What the server should show

pub data ShownLine is Json {
  status: Text,
  accepted_through: Text,
  accepted_by: Text,
  asked_through: Text?,
  gift: Int?,
  shipped: Int,
  canceled_for: Text?,
  refunded_cents: Int,
}

pub data ShownNotice is Json {
  line_number: Int,
  number: Int,
  expected_on: Text,
  needs_yes: Bool,
  issued_on: Text,
  status: Text,
  answer_by: Text?,
}

pub data ShownRefund is Json {
  line_number: Int,
  units: Int,
  cents: Int,
  reason: Text,
  due_on: Text,
}

pub fn Model.shown_lines(self) -> List<ShownLine> {
  @lines.map(line => ShownLine {
    status: if line.left() > 0 {
      "open"
    } else if line.refund is none {
      "shipped"
    } else {
      "canceled"
    },
    accepted_through: date_of(line.last_day),
    accepted_by: line.agreed_by,
    asked_through: line.asked().map(day => date_of(day)),
    gift: line.gift.map(at => at + 1),
    shipped: line.shipped,
    canceled_for: line.refund?.reason,
    refunded_cents: (line.refund?.units else 0) * line.price,
  })
}

pub fn Model.shown_notices(self) -> List<ShownNotice> {
  var shown = List<ShownNotice>()
  for at, line in @lines {
    for i, notice in line.notices {
      is_open = i == line.notices.size - 1 and line.asked() is not none
      shown.push(ShownNotice {
        line_number: at + 1,
        number: i + 1,
        expected_on: date_of(notice.day),
        needs_yes: notice.needs_yes,
        issued_on: date_of(notice.issued),
        status: if notice.is_accepted {
          "accepted"
        } else if is_open {
          "needs_answer"
        } else {
          "closed"
        },
        answer_by: if is_open { date_of(line.last_day) } else { none },
      })
    }
  }

  shown
}

pub fn Model.shown_refunds(self) -> List<ShownRefund> {
  var shown = List<ShownRefund>()
  for at, line in @lines {
    Refund { units, reason, due } = line.refund else continue
    cents = units * line.price
    shown.push(ShownRefund { line_number: at + 1, units, cents, reason, due_on: date_of(due) })
  }

  shown
}
