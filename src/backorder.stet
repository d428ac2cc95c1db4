// The rules for a whole order, in which an accessory can be tied to a gift. Every change to a
// stored line is worked out here.
import sql { Row }
import time { Date }
import ./consent { Basis, Line, Policy, Reason, Refusal, Units }

part backorder/order_yes
part backorder/proofs/order_yes, backorder/proofs/guarantees

// An order's lines, by their numbers.
pub type Lines = Map<Int, Line>

// ## Terms for the claims

spec fn has_units_left(line: Line) -> Bool {
  line.canceled_for is none and line.shipped < line.quantity
}

spec fn is_held_through(line: Line, day: Date) -> Bool {
  line.held_through is some(held) and day <= held
}

// It hasn't run out, though it may be on hold.
spec fn is_live(line: Line, today: Date) -> Bool {
  has_units_left(line) and (today <= line.accepted_through or is_held_through(line, today))
}

spec fn is_live_at(lines: Lines, number: Int, today: Date) -> Bool {
  lines.get(number) is some(line) and is_live(line, today)
}

spec fn is_overdue(line: Line, today: Date) -> Bool {
  has_units_left(line) and not is_live(line, today)
}

spec fn gift_is_overdue(lines: Lines, line: Line, today: Date) -> Bool {
  line.gift is some(number) and lines.get(number) is some(gift) and is_overdue(gift, today)
}

spec fn has_as_much_time(line: Line, other: Line) -> Bool {
  if other.held_through is some(held) { is_held_through(line, held) } else { true }
}

// No line is lost or added, what was bought stays the same, no line's own date or time to answer
// moves back, and a line that's shipped or canceled is final.
spec fn keeps_terms(before: Lines, after: Lines) -> Bool {
  (every n, _ in after { before.has(n) }) and every n, was in before {
    after.get(n) is some(now)
      and (now.number, now.product_id, now.quantity, now.unit_cents, now.promised_on)
        == (was.number, was.product_id, was.quantity, was.unit_cents, was.promised_on)
      and now.own_date() >= was.own_date()
      and has_as_much_time(now, was)
      and (has_units_left(was) or now == was)
  }
}

// No accessory is left waiting for a gift that's canceled, or that's itself waiting for another
// line. Nor does one run out while it waits.
spec fn ties_hold(lines: Lines) -> Bool {
  every _, line in lines {
    if has_units_left(line) and line.gift is some(number) {
      lines.get(number) is some(gift)
        and gift.canceled_for is none
        and gift.gift is none
        and gift.notice_count > 0
        and gift.accepted_through <= line.accepted_through
        and has_as_much_time(line, gift)
    }
  }
}

// No time to answer ends more than a week after its line's accepted date, or after today.
spec fn times_are_short(lines: Lines, today: Date) -> Bool {
  every _, line in lines {
    if line.held_through is some(held) {
      held.day_number() <= min(line.accepted_through.day_number(), today.day_number()) + 7
    }
  }
}

// The number of the last day that sending a line's notice today gives, if that needs a yes.
spec fn time_given(line: Line, asked: Date, today: Date) -> Int {
  min(min(today.day_number() + 7, line.accepted_through.day_number() + 7), asked.day_number())
}

// Its time to answer ends on the day with this number, unless it already went on for longer.
spec fn is_given_time(was: Line, now: Line, day: Int) -> Bool {
  now.held_through is some(held)
    and held.day_number() == max(day, was.held_through?.day_number() else day)
}

// The number of the last notice that was sent for a line, or 0 if none was.
spec fn last_sent(line: Line) -> Int { line.notice_count - line.unsent_notices }

spec fn holds_sent_notice(line: Line) -> Bool {
  line.proposed_date() is not none and last_sent(line) == line.notice_count
}

// No notice was sent for it, nothing has moved its date, and this date is only a little later.
spec fn is_short_first_delay(line: Line, date: Date, policy: Policy) -> Bool {
  last_sent(line) == 0
    and line.accepted_through == line.promised_on
    and 0 < date.day_number() - line.promised_on.day_number() <= policy.short_delay_days
}

spec fn waits_for_gift(lines: Lines, line: Line) -> Bool {
  line.gift is some(number) and not (lines.get(number) is some(gift) and gift.shipped > 0)
}

// A gift is another line that hasn't run out and has been delayed, and ties don't chain.
spec fn may_tie(lines: Lines, number: Int, gift_number: Int, today: Date) -> Bool {
  gift_number != number
    and lines.get(gift_number) is some(gift)
    and is_live(gift, today)
    and gift.notice_count > 0
    and gift.gift is none
    and every _, other in lines { not (has_units_left(other) and other.gift == some(number)) }
}

// The number of the last day that a line is accepted through, if it's untied today.
spec fn last_day_if_untied(line: Line, today: Date) -> Int {
  last_day = line.accepted_through.day_number()
  if line.gift is none { return last_day }
  min(last_day, max(line.own_date().day_number(), today.day_number() + 7))
}

// The action ships the last unit of this open line's gift, and it has no live, sent notice.
spec fn is_released(lines: Lines, line: Line, number: Int, action: Action) -> Bool {
  action is :ship(units)
    and line.gift == some(number)
    and lines.get(number) is some(gift)
    and gift.shipped + units == gift.quantity
    and has_units_left(line)
    and not holds_sent_notice(line)
}

spec fn keeps_own_date(was: Line, now: Line) -> Bool {
  now.own_date() == was.own_date() and now.own_basis() == was.own_basis()
}

// Its live notice has been closed, or else is just as it was.
spec fn has_no_new_proposal(was: Line, now: Line) -> Bool {
  now.proposed_date() is none
    or (now.asked_through, now.pending_through) == (was.asked_through, was.pending_through)
}

// The date that an action accepts for its line. A yes accepts any live notice, and sending one has
// silence accept it if it's pending.
spec fn accepted_by_action(line: Line, action: Action) -> Date? {
  match action {
    :accept(_) => line.asked_through else line.pending_through
    :mark_sent(_) => line.pending_through
    else => none
  }
}

// ## What happens by itself

// Returns the lines as they have to be today, when nobody has acted. `expected` has the date of
// each line's product, by the product's id.
pub fn caught_up(lines: Lines, expected: Map<Int, Date>, today: Date, policy: Policy) -> Lines {
  claim never panics except [no_such_row, consent.too_many_notices]
  claim keeps_terms(lines, result)
  claim if ties_hold(lines) { ties_hold(result) }
  claim if times_are_short(lines, today) { times_are_short(result, today) }

  // No tie is made or ended without the customer.
  claim every n, was in lines { result[n].gift == was.gift }

  // Nothing ships, and exactly the lines that have run out are canceled, with their accessories.
  claim every n, was in lines {
    result[n].shipped == was.shipped
      and (result[n].canceled_for != was.canceled_for)
        == (is_overdue(was, today) or (has_units_left(was) and gift_is_overdue(lines, was, today)))
  }

  claim every n, was in lines {
    if result[n].canceled_for != was.canceled_for {
      result[n].canceled_for
        == if is_overdue(was, today) { some(:consent_ran_out) } else { some(:gift_canceled) }
    }
  }

  // No notice is sent or accepted by itself, and none gives time until it's sent.
  claim every n, was in lines {
    last_sent(result[n]) == last_sent(was)
      and result[n].accepted_through == was.accepted_through
      and result[n].accepted_by == was.accepted_by
      and result[n].held_through == was.held_through
      and keeps_own_date(was, result[n])
  }

  // A line gets one notice for each delay that isn't accepted or in its live notice, and no more.
  // That's pending if it's a short first delay, and otherwise needs a yes.
  claim every n, was in lines {
    if has_units_left(result[n])
        and expected.get(was.product_id) is some(date)
        and date > was.accepted_through
        and was.proposed_date() != some(date) {
      result[n].notice_count == was.notice_count + 1
        and if is_short_first_delay(was, date, policy) {
          result[n].pending_through == some(date)
        } else {
          result[n].asked_through == some(date)
        }
    } else {
      result[n].notice_count == was.notice_count
    }
  }

  // No live notice has any date but its product's.
  claim every n, was in lines {
    result[n].proposed_date() is none or result[n].proposed_date() == expected.get(was.product_id)
  }

  // A line that's left open and late has a live notice of its product's date.
  claim every n, was in lines {
    if has_units_left(result[n]) and expected.get(was.product_id) is some(date) {
      date <= result[n].accepted_through or result[n].proposed_date() == some(date)
    }
  }

  // A notice never changes its date or its kind. That takes a new one, whose number has never been
  // used.
  claim every n, was in lines {
    result[n].notice_count > was.notice_count
      or (result[n].notice_count == was.notice_count and has_no_new_proposal(was, result[n]))
  }

  changed = map_lines(lines, (_, line) => line_caught_up(line, lines, expected, today, policy))

  prove every n, was in lines {
    changed.get(n) is some(now)
      and now.accepted_through == was.accepted_through
      and if has_units_left(now) {
        has_units_left(was) and not gift_is_overdue(lines, was, today)
      } else {
        true
      }
  }

  // A gift that hasn't run out can still be one.
  prove every n, was in lines {
    if was.gift is none and was.notice_count > 0 and not is_overdue(was, today) {
      changed.get(n) is some(now) and now.canceled_for == was.canceled_for and now.notice_count > 0
    }
  }

  changed
}

fn line_caught_up(
  line: Line,
  lines: Lines,
  expected: Map<Int, Date>,
  today: Date,
  policy: Policy,
) -> Line {
  claim result.gift == line.gift

  if line.has_run_out(today) {
    line.canceled(:consent_ran_out)
  } else if line.gift is some(gift) and gift_line(lines, gift).has_run_out(today) {
    line.canceled(:gift_canceled)
  } else {
    line.expecting(expected.get(line.product_id) else no_such_row(), today, policy)
  }
}

// Returns the last day before an open line runs out, alone or with its gift.
pub fn deadline(lines: Lines, line: Line) -> Date? {
  claim never panics except [no_such_row]
  claim (result is not none) == has_units_left(line)

  if not line.is_open() { return none }
  gift_date = gift_deadline(lines, line) else return line.last_day()
  min(line.last_day(), gift_date)
}

// Returns the last day of a line's gift, while both are open.
pub fn gift_deadline(lines: Lines, line: Line) -> Date? {
  if not line.is_open() { return none }
  gift = gift_line(lines, try line.gift)
  if gift.is_open() { gift.last_day() } else { none }
}

// Returns the earliest last day of an open line.
pub fn next_deadline(lines: Lines) -> Date? {
  claim every _, line in lines {
    if has_units_left(line) { result is some(date) and is_live(line, date) }
  }

  // An earlier date would have the order reviewed again and again, with nothing to do.
  claim if result is some(date) {
    any _, line in lines { has_units_left(line) and line.last_day() == date }
  }

  lines.values().filter(line => line.is_open()).map(line => line.last_day()).min()
}

// ## What people do

pub type Action =
  | ship(Units)
  | cancel(Reason)
  | mark_sent(notice: Int)
  | accept(notice: Int)
  | tie(gift: Int)
  | untie

// What's true of any action that's taken. `after` is too large to prove with all of its helpers
// opened at once, so those claim this too.
spec fn keeps_every_rule(
  lines: Lines,
  number: Int,
  action: Action,
  today: Date,
  changed: Lines,
) -> Bool {
  opaque
  keeps_terms(lines, changed)
    and (if ties_hold(lines) { ties_hold(changed) })
    and (if ties_hold(lines) and times_are_short(lines, today) { times_are_short(changed, today) })
    and every n, was in lines {
      changed.get(n) is some(now)
        and lines.get(number) is some(named)
        and keeps_notices(was, now, n == number, action)
        and needs_its_action(was, now, named, action, today)
        and follows_tie(
          was,
          now,
          n == number,
          action,
          n != number and is_released(lines, was, number, action),
        )
        and has_right_basis(was, now, n == number, action)
        and has_right_time(lines, changed, number, n, action, today)
    }
}

// No action issues a notice, so an old one can't become the latest again. A notice stays live until
// its date is accepted or its line is closed, and only a mark counts as sending it.
spec fn keeps_notices(was: Line, now: Line, is_named: Bool, action: Action) -> Bool {
  now.notice_count == was.notice_count
    and has_no_new_proposal(was, now)
    and now.unsent_notices
      == (if is_named and action is :mark_sent(_) { 0 } else { was.unsent_notices })
    and if was.proposed_date() is some(date) and has_units_left(now) {
      date <= now.accepted_through or now.proposed_date() == some(date)
    }
}

// Nothing ships after its accepted date, only a yes, silence or a tie makes that date later, and
// only a cancel refunds anything.
spec fn needs_its_action(was: Line, now: Line, named: Line, action: Action, today: Date) -> Bool {
  (now.shipped == was.shipped or (action is :ship(_) and today <= was.accepted_through))
    and (now.accepted_through <= was.accepted_through
      or accepted_by_action(named, action) is not none
      or action is :tie(_))
    and (now.canceled_for == was.canceled_for or action is :cancel(_))
}

// A tie is made as it was asked for, and lasts until that line is untied, tied again or released by
// its gift's last unit. Only then does the line's date move back.
spec fn follows_tie(was: Line, now: Line, is_named: Bool, action: Action, released: Bool) -> Bool {
  gift: Int? = match action {
    :tie(number) if is_named => some(number)
    :untie if is_named => none
    :ship(_) if released => none
    else => was.gift
  }

  now.gift == gift
    and (now.accepted_through >= was.accepted_through
      or (was.gift is not none and gift != was.gift))
}

// A date that's accepted from a line's own notice becomes its own, and nothing else changes an own
// date. Silence only accepts the line's first notice to be sent. Any other date that moves is put
// down to a tie, unless it moves back to the line's own.
spec fn has_right_basis(was: Line, now: Line, is_named: Bool, action: Action) -> Bool {
  if is_named and accepted_by_action(was, action) is some(date) {
    basis: Basis = if action is :accept(_) { :yes } else { :silence }
    return (now.accepted_through, now.accepted_by) == (date, basis)
      and (now.own_date(), now.own_basis()) == (date, basis)
      and (basis is :yes or last_sent(was) == 0)
  }

  keeps_own_date(was, now)
    and if now.accepted_through == was.accepted_through {
      now.accepted_by == was.accepted_by
    } else if now.accepted_through == was.own_date() {
      now.accepted_by == was.own_basis()
    } else {
      now.accepted_by is :tie
    }
}

// Sending a notice that needs a yes gives time to its line and its open accessories, and a new
// accessory gets its gift's. Nothing else changes a time to answer.
spec fn has_right_time(
  lines: Lines,
  changed: Lines,
  number: Int,
  n: Int,
  action: Action,
  today: Date,
) -> Bool {
  (was, now) = (lines[n], changed[n])
  if action is :mark_sent(_) and lines[number].asked_through is some(asked) {
    if n == number {
      return is_given_time(was, now, time_given(was, asked, today))
    }

    if has_units_left(was) and was.gift == some(number) {
      return changed[number].held_through is some(held)
        and is_given_time(was, now, held.day_number())
    }
  }

  if action is :tie(gift)
      and n == number
      and was.gift != some(gift)
      and lines[gift].held_through is some(held) {
    return is_given_time(was, now, held.day_number())
  }

  now.held_through == was.held_through
}

// Returns the lines after an action on the one with this number, or fails with a Refusal.
pub fn after(lines: Lines, number: Int, action: Action, today: Date) -> Lines {
  claim never panics except [no_such_row]
  claim if succeeds { keeps_every_rule(lines, number, action, today, result) }

  // A line can send any of its units that are left, unless it's on hold or waits for a gift.
  claim if action is :ship(units) {
    succeeds
      == (is_live_at(lines, number, today)
        and today <= lines[number].accepted_through
        and lines[number].shipped + units <= lines[number].quantity
        and not waits_for_gift(lines, lines[number]))
  }

  // Exactly those units are counted, on that line alone. The only other lines that change are the
  // accessories that it releases, which are untied.
  claim if succeeds and action is :ship(units) {
    result[number].shipped == lines[number].shipped + units and every n, was in lines {
      n == number
        or result[n]
          == if is_released(lines, was, number, action) { was.untied(today) } else { was }
    }
  }

  // An accessory doesn't ship before its gift.
  claim if succeeds {
    every n, was in lines {
      if result[n].shipped != was.shipped and was.gift is some(gift) {
        lines.get(gift) is some(line) and line.shipped > 0
      }
    }
  }

  // A notice can be marked as sent exactly while it's live and unsent.
  claim if action is :mark_sent(notice) {
    succeeds
      == (is_live_at(lines, number, today)
        and notice == lines[number].notice_count
        and lines[number].proposed_date() is not none
        and lines[number].unsent_notices > 0)
  }

  // A yes or a mark has to be for the latest notice. It moves no date but those of the line and its
  // accessories, and only to the one in that notice.
  claim if succeeds and action is :accept(notice) | :mark_sent(notice) {
    notice == lines[number].notice_count and every n, was in lines {
      if result[n].accepted_through != was.accepted_through {
        (n == number or was.gift == some(number))
          and lines[number].proposed_date() == some(result[n].accepted_through)
      }
    }
  }

  // A yes to the latest notice is never refused until the line runs out.
  claim if action is :accept(notice) {
    succeeds == (is_live_at(lines, number, today) and notice == lines[number].notice_count)
  }

  // Once a date is accepted, the line and its open accessories may wait until it.
  claim if succeeds and accepted_by_action(lines[number], action) is some(date) {
    every n, was in lines {
      if has_units_left(was) and (n == number or was.gift == some(number)) {
        result[n].accepted_through >= date
      }
    }
  }

  // A yes or a mark changes no other line, and a yes to a notice that isn't live changes none.
  claim if succeeds and action is :accept(_) | :mark_sent(_) {
    every n, was in lines {
      if lines[number].proposed_date() is none or (n != number and was.gift != some(number)) {
        result[n] == was
      }
    }
  }

  // A line that hasn't run out can be tied to any line that can be its gift, and can be untied.
  claim if action is :tie(gift) {
    succeeds == (is_live_at(lines, number, today) and may_tie(lines, number, gift, today))
  }

  claim if action is :untie { succeeds == is_live_at(lines, number, today) }

  // Tying or untying changes no other line.
  claim if succeeds and action is :tie(_) | :untie {
    every n, was in lines { n == number or result[n] == was }
  }

  // Asking for the tie that a line already has, or for none when it has none, changes nothing.
  claim if succeeds and action is :tie(_) | :untie and result[number].gift == lines[number].gift {
    result[number] == lines[number]
  }

  // Untying takes back the wait, apart from a week.
  claim if succeeds and action is :untie {
    result[number] == lines[number].untied(today)
      and result[number].accepted_through.day_number() == last_day_if_untied(lines[number], today)
  }

  // A new tie takes back the last one's wait, and accepts what's been accepted for its own gift.
  claim if succeeds and action is :tie(gift) and lines[number].gift != some(gift) {
    result[number].accepted_through.day_number()
      == max(last_day_if_untied(lines[number], today), lines[gift].accepted_through.day_number())
  }

  // A cancel is never refused until the line runs out. It refunds exactly the unshipped units of
  // the line and its accessories.
  claim if action is :cancel(_) { succeeds == is_live_at(lines, number, today) }

  claim if succeeds and action is :cancel(reason) {
    result[number].canceled_for == some(reason) and every n, was in lines {
      if n != number and has_units_left(was) and was.gift == some(number) {
        result[n].canceled_for is some(:gift_canceled)
      }
    }
  }

  claim if succeeds and action is :cancel(_) {
    every n, was in lines {
      if n == number or was.gift == some(number) {
        result[n].refunded_units() == was.quantity - was.shipped
          and result[n].refunded_cents() == (was.quantity - was.shipped) * was.unit_cents
      } else {
        result[n] == was
      }
    }
  }

  if not lines.has(number) { fail Refusal.no_such_line }

  // Marking has one refusal of its own, whatever has become of the line.
  if action is not :mark_sent(_) { check_is_live(lines, lines[number], today) }
  match action {
    :ship(units) => after_shipment(lines, number, units, today)
    :cancel(reason) => after_cancel(lines, number, reason)
    :mark_sent(notice) if lines[number].pending_through is not none =>
      after_silence(lines, number, notice, today)
    :mark_sent(notice) => after_asking(lines, number, notice, today)
    :accept(notice) => after_yes(lines, number, notice, today)
    :tie(gift) => after_tie(lines, number, gift, today)
    :untie => after_untying(lines, number, today)
  }
}

fn after_shipment(lines: Lines, number: Int, units: Units, today: Date) -> Lines {
  require lines.has(number)
  claim if succeeds { keeps_every_rule(lines, number, :ship(units), today, result) }

  line = lines[number]
  line.check_may_ship(today)
  if line.gift is some(gift) and gift_line(lines, gift).shipped == 0 { fail Refusal.waits_for_gift }
  shipped = line.shipping(units, today)
  if shipped.is_open() { return replacing(lines, number, shipped) }

  // There's no gift left to wait for. But a live, sent notice has an `answer_by` that has to stand.
  map_lines(lines, (n, other) => {
    if n == number { return shipped }
    is_untied = other.gift == some(number) and not other.has_live_sent_notice()
    if is_untied { other.untied(today) } else { other }
  })
}

fn after_cancel(lines: Lines, number: Int, reason: Reason) -> Lines {
  require lines.has(number)
  claim every today: Date {
    keeps_every_rule(lines, number, :cancel(reason), today, result)
  }

  map_lines(lines, (n, line) => {
    if n == number { return line.canceled(reason) }
    if line.gift == some(number) { line.canceled(:gift_canceled) } else { line }
  })
}

fn after_silence(lines: Lines, number: Int, notice: Int, today: Date) -> Lines {
  require lines.has(number) and lines[number].pending_through is not none
  claim if succeeds {
    keeps_every_rule(lines, number, :mark_sent(notice), today, result)
  }

  covering_accessories(lines, number, lines[number].sending(notice, today))
}

fn after_asking(lines: Lines, number: Int, notice: Int, today: Date) -> Lines {
  require lines.has(number) and lines[number].pending_through is none
  claim if succeeds {
    keeps_every_rule(lines, number, :mark_sent(notice), today, result)
  }

  asked = lines[number].sending(notice, today)
  prove lines[number].asked_through is some(date)
    and is_given_time(lines[number], asked, time_given(lines[number], date, today))
  changed = map_lines(lines, (n, line) => {
    if n == number { return asked }
    if line.gift == some(number) { line.holding_through(asked.held_through) } else { line }
  })

  prove keeps_terms(lines, changed)
  prove every n, _ in lines {
    has_right_time(lines, changed, number, n, :mark_sent(notice), today)
  }

  prove if ties_hold(lines) { ties_hold(changed) }
  prove if ties_hold(lines) and times_are_short(lines, today) { times_are_short(changed, today) }
  changed
}

fn after_yes(lines: Lines, number: Int, notice: Int, today: Date) -> Lines {
  require lines.has(number)
  claim if succeeds {
    keeps_every_rule(lines, number, :accept(notice), today, result)
  }

  accepted = lines[number].accepting(notice, today)
  if lines[number].proposed_date() is none { return lines }
  covering_accessories(lines, number, accepted)
}

// Puts in a line whose notice has been accepted, and lets its accessories wait as long.
fn covering_accessories(lines: Lines, number: Int, accepted: Line) -> Lines {
  map_lines(lines, (n, line) => {
    if n == number { return accepted }
    if line.gift == some(number) { line.waiting_through(accepted.accepted_through) } else { line }
  })
}

fn after_tie(lines: Lines, number: Int, gift_number: Int, today: Date) -> Lines {
  require lines.has(number) and lines[number].is_open()
  claim if succeeds {
    keeps_every_rule(lines, number, :tie(gift_number), today, result)
  }

  gift = lines.get(gift_number) else fail Refusal.no_such_line
  check_is_live(lines, gift, today)

  // Ties don't chain, so they can't form a circle in which each line waits for another.
  has_accessories = lines.any((_, line) => line.is_open() and line.gift == some(number))
  if gift_number == number or gift.gift is not none or has_accessories { fail Refusal.chained_tie }
  if gift.notice_count == 0 { fail Refusal.gift_not_delayed }
  if lines[number].gift == some(gift_number) { return lines }

  accessory = lines[number].untied(today).tied_to(gift_number).holding_through(gift.held_through)
  tied = accessory.waiting_through(gift.accepted_through)
  prove keeps_own_date(lines[number], accessory) and has_no_new_proposal(lines[number], accessory)
  prove has_right_basis(lines[number], tied, true, :tie(gift_number))
  prove keeps_notices(lines[number], tied, true, :tie(gift_number))
  prove follows_tie(lines[number], tied, true, :tie(gift_number), false)
  changed = replacing(lines, number, tied)
  prove keeps_terms(lines, changed)
  prove if ties_hold(lines) { ties_hold(changed) }
  prove if times_are_short(lines, today) { times_are_short(changed, today) }
  changed
}

fn after_untying(lines: Lines, number: Int, today: Date) -> Lines {
  require lines.has(number) and lines[number].is_open()
  claim keeps_every_rule(lines, number, :untie, today, result)

  replacing(lines, number, lines[number].untied(today))
}

// An accessory that ran out with its gift is refused as one that ran out by itself is.
fn check_is_live(lines: Lines, line: Line, today: Date) {
  if line.canceled_for is some(:gift_canceled)
      and line.gift is some(gift)
      and gift_line(lines, gift).canceled_for is some(:consent_ran_out) {
    fail Refusal.consent_ran_out
  }

  line.check_is_live(today)
}

fn gift_line(lines: Lines, number: Int) -> Line { lines.get(number) else no_such_row() }

fn no_such_row() -> never { panic("foreign keys keep each line's gift and product") }

fn replacing(lines: Lines, number: Int, line: Line) -> Lines {
  var changed = copy lines
  changed[number] = line
  changed
}

fn map_lines(lines: Lines, change: pure fn(Int, Line) -> Line uses nothing) -> Lines {
  claim every n, was in lines { result.get(n) == some(change(n, was)) }
  claim every n, _ in result { lines.has(n) }

  var changed = Map<Int, Line>()
  for n, line in lines { changed[n] = change(n, line) }
  changed
}
