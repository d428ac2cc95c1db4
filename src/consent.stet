// How one order line changes: what a delay asks of its customer, what they've accepted, and what's
// refunded. It's pure, so callers pass in today's date. Only this module can change a Line, and
// backorder.stet says when it may.
import json { Json }
import sql { Row }
import time { Date }

pub type Units = Int where 1 <= it <= 100_000
pub type Price = Int where 0 <= it <= 10_000_000_000  // in cents

pub data Policy { short_delay_days: Int }

// Why a line may wait until its accepted date.
pub type Basis = promise | silence | yes | tie
pub Basis is Json
pub Basis is Row

// How long the shop has to send an accessory once that's untied.
const days_after_untying = 7

// The most time that sending a notice gives its customer to answer it.
const days_to_answer = 7

pub type Reason = customer_asked | shop_canceled | consent_ran_out | gift_canceled
pub Reason is Json
pub Reason is Row

pub type Line {
  pub readonly number: Int,
  pub readonly product_id: Int,
  pub readonly quantity: Units,
  pub readonly unit_cents: Price,
  pub readonly promised_on: Date,
  // The last day on which it may ship.
  pub readonly accepted_through: Date,
  pub readonly accepted_by: Basis = :promise,
  // Its notices are numbered from 1, so this is also the number of the latest.
  pub readonly notice_count: Int = 0,
  // How many notices it has had since the last one that was sent.
  pub readonly unsent_notices: Int = 0,
  // The date in the latest notice, for as long as that needs a yes.
  pub readonly asked_through: Date? = none,
  // The date in the latest notice, for as long as sending that would have silence accept it.
  pub readonly pending_through: Date? = none,
  // The end of its time to answer. It stays open until then, even if it may no longer ship.
  pub readonly answer_through: Date? = none,
  pub readonly shipped: Int = 0,
  pub readonly canceled_for: Reason? = none,
  // The number of the line that this one is tied to, as its accessory.
  pub readonly gift: Int? = none,
  // These keep its own date and that date's basis, while its accepted date comes from a tie.
  pub readonly own_through: Date? = none,
  pub readonly own_by: Basis? = none,
}
  claim 0 <= @unsent_notices <= @notice_count
  claim if @asked_through is not none { @notice_count > 0 }
  claim 0 <= @shipped <= @quantity
  claim if @canceled_for is not none { @shipped < @quantity }
  claim if @asked_through is some(asked) { asked > @accepted_through }
  claim if @asked_through is not none { @canceled_for is none and @shipped < @quantity }
  claim if @pending_through is some(pending) {
    pending > @accepted_through and @asked_through is none
  }
  claim if @pending_through is not none { @canceled_for is none and @shipped < @quantity }
  claim if @pending_through is not none { 0 < @unsent_notices and @unsent_notices == @notice_count }
  claim (@own_through is none) == (@own_by is none)
  claim if @own_through is some(own) { own < @accepted_through and @accepted_by is :tie }
  claim if @accepted_by is :tie and @canceled_for is none and @shipped < @quantity {
    @own_by is some(:promise | :silence | :yes)
  }

// That column keeps its first name, since the database's rules and indexes read it. It has nothing
// to do with being on hold.
pub Line is Row {
  keyed_by = ["number"]
  answer_through as "held_through"
}

pub fn Line.new(
  number: Int,
  product_id: Int,
  quantity: Units,
  unit_cents: Price,
  promised_on: Date,
) -> Line {
  claim result.is_open() and result.accepted_through == promised_on
  claim result.own_date() == promised_on and result.own_basis() is :promise

  Line { number, product_id, quantity, unit_cents, promised_on, accepted_through: promised_on }
}

pub fn Line.is_open(self) -> Bool {
  claim result == (@canceled_for is none and @shipped < @quantity)

  @canceled_for is none and @shipped != @quantity
}

// The latest date that was promised for it, or accepted by silence or a yes to its own notice.
pub fn Line.own_date(self) -> Date { @own_through else @accepted_through }

pub fn Line.own_basis(self) -> Basis { @own_by else @accepted_by }

// The date in its live notice, which is one that's been neither accepted nor closed.
pub fn Line.proposed_date(self) -> Date? { @asked_through else @pending_through }

pub fn Line.has_live_sent_notice(self) -> Bool {
  @proposed_date() is not none and @unsent_notices == 0
}

pub fn Line.last_day(self) -> Date {
  if @answer_through is some(last) { max(last, @accepted_through) } else { @accepted_through }
}

pub fn Line.is_on_hold(self, today: Date) -> Bool { @is_open() and today > @accepted_through }

// Whether it's open and within its own last day. It may be on hold. Whether its gift has run out is
// for `backorder.has_run_out` to say.
pub fn Line.is_in_time(self, today: Date) -> Bool { @is_open() and today <= @last_day() }

// Returns the line accepted through a date of its own. A notice of a later date stays live.
fn Line.with_own_date(self, date: Date, basis: Basis) -> Line {
  proved require basis is not :tie

  Line {
    ..self,
    accepted_through: date,
    accepted_by: basis,
    asked_through: if_after(@asked_through, date),
    pending_through: if_after(@pending_through, date),
    own_through: none,
    own_by: none,
  }
}

fn if_after(proposed: Date?, accepted: Date) -> Date? {
  if proposed is some(date) and date > accepted { some(date) } else { none }
}

fn Line.with_notice_closed(self) -> Line {
  Line { ..self, asked_through: none, pending_through: none }
}

// ## Delays

// A notice that was accepted has moved the line's date for good, so that needs no test of its own.
fn Line.silence_accepts(self, expected: Date, policy: Policy) -> Bool {
  is_first = @unsent_notices == @notice_count and @accepted_through == @promised_on
  is_first and time.days_between(@promised_on, expected) <= policy.short_delay_days
}

// Returns the line once its product is expected on this date. It has a new notice if that's a delay
// which its customer hasn't accepted, and which isn't in its live notice.
pub fn Line.expecting(self, expected: Date, today: Date, policy: Policy) -> Line {
  // Issuing a notice accepts nothing.
  claim result.accepted_through == @accepted_through

  // Only a short first delay is left to silence.
  claim if result.pending_through is some(pending) and result.pending_through != @pending_through {
    @unsent_notices == @notice_count
      and pending == expected
      and 0 < expected.day_number() - @promised_on.day_number() <= policy.short_delay_days
  }

  // No delay goes without a notice, and a notice never changes its date or its kind.
  claim if @is_open() and today <= @last_day() and @accepted_through < expected {
    result.proposed_date() == some(expected)
      and (result.notice_count == @notice_count + 1 or @proposed_date() == some(expected))
  }

  claim if result.notice_count == @notice_count { result.proposed_date() is none or result == self }

  // A notice that comes too late doesn't bring a line back.
  claim if not @is_open() or today > @last_day() { result == self }

  if not @is_in_time(today) or @proposed_date() == some(expected) { return self }
  if expected <= @accepted_through { return @with_notice_closed() }

  notice_count = @notice_count.checked_add(1) else too_many_notices()
  told = Line { ..@with_notice_closed(), notice_count, unsent_notices: @unsent_notices + 1 }
  if @silence_accepts(expected, policy) {
    Line { ..told, pending_through: expected }
  } else {
    Line { ..told, asked_through: expected }
  }
}

pub fn too_many_notices() -> never { panic("a line has fewer than 2^63 notices") }

// Returns the line once its live notice is marked as sent. Silence accepts that if it's pending,
// and otherwise its customer gets time to answer.
pub fn Line.sending(self, today: Date) -> Line {
  proved require @proposed_date() is not none
  claim if @pending_through is none {
    @asked_through is some(asked)
      and result.answer_through is some(last)
      and result == Line { ..self, unsent_notices: 0, answer_through: last }
      and last
        == max(@time_to_answer(asked, today), @answer_through else @time_to_answer(asked, today))
  }

  proposed = @proposed_date() else panic("it has a live notice")
  if @pending_through is not none {
    return Line { ..@with_own_date(proposed, :silence), unsent_notices: 0 }
  }

  Line { ..@with_time_to_answer(@time_to_answer(proposed, today)), unsent_notices: 0 }
}

fn Line.time_to_answer(self, asked: Date, today: Date) -> Date {
  claim result.day_number()
    == min(min(today.day_number(), @accepted_through.day_number()) + 7, asked.day_number())

  // It's none past the calendar's end, which is after any notice's date.
  week_end = min(today, @accepted_through).plus_days(days_to_answer) else asked
  min(week_end, asked)
}

// Returns the line with at least this much time to answer.
pub fn Line.with_time_to_answer(self, date: Date?) -> Line {
  Line {
    ..self,
    answer_through: if @is_open() { later(@answer_through, date) } else { @answer_through },
  }
}

fn later(a: Date?, b: Date?) -> Date? { max(a else return b, b else return a) }

// Returns the line after a yes to its latest notice. If that isn't live, as when it's been accepted
// already, nothing changes.
pub fn Line.accepting(self) -> Line {
  claim result.accepted_through == (@proposed_date() else @accepted_through)

  proposed = @proposed_date() else return self
  @with_own_date(proposed, :yes)
}

// ## Accessories

// Returns the line without its tie, or the wait that came with that. It keeps its time to answer.
pub fn Line.untied(self, today: Date) -> Line {
  claim if @is_open() and @gift is not none {
    result.accepted_through.day_number()
      == min(@accepted_through.day_number(), max(@own_date().day_number(), today.day_number() + 7))
  }

  if not @is_open() or @gift is none { return self }

  // It's none past the calendar's end, which is after any accepted date.
  week_end = today.plus_days(days_after_untying) else @accepted_through
  if week_end > @own_date() {
    return Line { ..self, gift: none, accepted_through: min(week_end, @accepted_through) }
  }

  Line { ..@with_own_date(@own_date(), @own_basis()), gift: none }
}

pub fn Line.tied_to(self, gift: Int) -> Line { Line { ..self, gift } }

// Returns an accessory that may wait at least until its gift's accepted date.
pub fn Line.waiting_through(self, date: Date) -> Line {
  if not @is_open() or date <= @accepted_through { return self }
  Line {
    ..self,
    accepted_through: date,
    accepted_by: :tie,
    asked_through: if_after(@asked_through, date),
    pending_through: if_after(@pending_through, date),
    own_through: @own_date(),
    own_by: @own_basis(),
  }
}

// ## Shipping and canceling

pub fn Line.shipping(self, units: Units) -> Line {
  proved require @is_open() and @shipped + units <= @quantity
  claim result.shipped == @shipped + units

  shipped = @shipped + units
  if shipped < @quantity {
    Line { ..self, shipped }
  } else {
    Line { ..@with_notice_closed(), shipped }
  }
}

// A line that's already canceled or has fully shipped is returned as it is.
pub fn Line.canceled(self, reason: Reason) -> Line {
  if not @is_open() { return self }
  Line { ..@with_notice_closed(), canceled_for: reason }
}

pub fn Line.refunded_units(self) -> Int {
  if @canceled_for is none { 0 } else { @quantity - @shipped }
}

pub fn Line.refunded_cents(self) -> Int {
  // Once a line is canceled, its customer has paid for what shipped and for nothing else.
  claim if @canceled_for is none {
    result == 0
  } else {
    @quantity * @unit_cents - result == @shipped * @unit_cents
  }

  claim 0 <= result <= @quantity * @unit_cents

  @refunded_units() * @unit_cents
}
