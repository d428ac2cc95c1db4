// What staff and customers can do to one line of an order.
part of backorder

pub type Action =
  | ship(Units)
  | cancel(Reason)
  | mark_sent(notice: Int)
  | accept(notice: Int)
  | tie(gift: Int)
  | untie

// Returns the lines after an action on the one with this number, or fails with a Refusal.
pub fn after(lines: Lines, number: Int, action: Action, today: Date) -> Lines {
  claim never panics except [no_such_row]
  claim if succeeds { keeps_every_rule(lines, number, action, today, result) }

  // A line can send any of its units that are left, unless it's on hold or waits for a gift.
  claim if action is :ship(units) {
    succeeds
      == (is_live_at(lines, number, today)
        and today <= lines[number].accepted_through
        and lines[number].shipped + units <= lines[number].quantity
        and not waits_for_gift(lines, lines[number]))
  }

  // Exactly those units are counted, on that line alone. The only other lines that change are the
  // accessories that it releases, which are untied.
  claim if succeeds and action is :ship(units) {
    result[number].shipped == lines[number].shipped + units and every n, was in lines {
      n == number
        or result[n]
          == if is_released(lines, was, number, action) { was.untied(today) } else { was }
    }
  }

  // An accessory doesn't ship before its gift.
  claim if succeeds {
    every n, was in lines {
      if result[n].shipped != was.shipped and was.gift is some(gift) {
        lines.get(gift) is some(line) and line.shipped > 0
      }
    }
  }

  // A notice can be marked as sent exactly while it's live and unsent.
  claim if action is :mark_sent(notice) {
    succeeds
      == (is_live_at(lines, number, today)
        and notice == lines[number].notice_count
        and lines[number].proposed_date() is not none
        and lines[number].unsent_notices > 0)
  }

  // A yes or a mark has to be for the latest notice. It moves no date but those of the line and its
  // accessories, and only to the one in that notice.
  claim if succeeds and action is :accept(notice) | :mark_sent(notice) {
    notice == lines[number].notice_count and every n, was in lines {
      if result[n].accepted_through != was.accepted_through {
        (n == number or was.gift == some(number))
          and lines[number].proposed_date() == some(result[n].accepted_through)
      }
    }
  }

  // A yes to the latest notice is never refused until the line runs out.
  claim if action is :accept(notice) {
    succeeds == (is_live_at(lines, number, today) and notice == lines[number].notice_count)
  }

  // Once a date is accepted, the line and its open accessories may wait until it.
  claim if succeeds and accepted_by_action(lines[number], action) is some(date) {
    every n, was in lines {
      if has_units_left(was) and (n == number or was.gift == some(number)) {
        result[n].accepted_through >= date
      }
    }
  }

  // A yes or a mark changes no other line, and a yes to a notice that isn't live changes none.
  claim if succeeds and action is :accept(_) | :mark_sent(_) {
    every n, was in lines {
      if lines[number].proposed_date() is none or (n != number and was.gift != some(number)) {
        result[n] == was
      }
    }
  }

  // A line that hasn't run out can be tied to any line that can be its gift, and can be untied.
  claim if action is :tie(gift) {
    succeeds == (is_live_at(lines, number, today) and may_tie(lines, number, gift, today))
  }

  claim if action is :untie { succeeds == is_live_at(lines, number, today) }

  // Tying or untying changes no other line.
  claim if succeeds and action is :tie(_) | :untie {
    every n, was in lines { n == number or result[n] == was }
  }

  // Asking for the tie that a line already has, or for none when it has none, changes nothing.
  claim if succeeds and action is :tie(_) | :untie and result[number].gift == lines[number].gift {
    result[number] == lines[number]
  }

  // Untying takes back the wait, apart from a week.
  claim if succeeds and action is :untie {
    result[number] == lines[number].untied(today)
      and result[number].accepted_through.day_number() == last_day_if_untied(lines[number], today)
  }

  // A new tie takes back the last one's wait, and accepts what's been accepted for its own gift.
  claim if succeeds and action is :tie(gift) and lines[number].gift != some(gift) {
    result[number].accepted_through.day_number()
      == max(last_day_if_untied(lines[number], today), lines[gift].accepted_through.day_number())
  }

  // A cancel is never refused until the line runs out. It refunds exactly the unshipped units of
  // the line and its accessories.
  claim if action is :cancel(_) { succeeds == is_live_at(lines, number, today) }

  claim if succeeds and action is :cancel(reason) {
    result[number].canceled_for == some(reason) and every n, was in lines {
      if n != number and has_units_left(was) and was.gift == some(number) {
        result[n].canceled_for is some(:gift_canceled)
      }
    }
  }

  claim if succeeds and action is :cancel(_) {
    every n, was in lines {
      if n == number or was.gift == some(number) {
        result[n].refunded_units() == was.quantity - was.shipped
          and result[n].refunded_cents() == (was.quantity - was.shipped) * was.unit_cents
      } else {
        result[n] == was
      }
    }
  }

  if not lines.has(number) { fail Refusal.no_such_line }

  // Marking has one refusal of its own, whatever has become of the line.
  if action is not :mark_sent(_) { check_is_live(lines, lines[number], today) }
  match action {
    :ship(units) => after_shipment(lines, number, units, today)
    :cancel(reason) => after_cancel(lines, number, reason)
    :mark_sent(notice) if lines[number].pending_through is not none =>
      after_silence(lines, number, notice, today)
    :mark_sent(notice) => after_asking(lines, number, notice, today)
    :accept(notice) => after_yes(lines, number, notice, today)
    :tie(gift) => after_tie(lines, number, gift, today)
    :untie => after_untying(lines, number, today)
  }
}

fn after_shipment(lines: Lines, number: Int, units: Units, today: Date) -> Lines {
  require lines.has(number)
  claim if succeeds { keeps_every_rule(lines, number, :ship(units), today, result) }

  line = lines[number]
  line.check_may_ship(today)
  if line.gift is some(gift) and gift_line(lines, gift).shipped == 0 { fail Refusal.waits_for_gift }
  shipped = line.shipping(units, today)
  if shipped.is_open() { return replacing(lines, number, shipped) }

  // There's no gift left to wait for. But a live, sent notice has an `answer_by` that has to stand.
  map_lines(lines, (n, other) => {
    if n == number { return shipped }
    is_untied = other.gift == some(number) and not other.has_live_sent_notice()
    if is_untied { other.untied(today) } else { other }
  })
}

fn after_cancel(lines: Lines, number: Int, reason: Reason) -> Lines {
  require lines.has(number)
  claim every today: Date {
    keeps_every_rule(lines, number, :cancel(reason), today, result)
  }

  map_lines(lines, (n, line) => {
    if n == number { return line.canceled(reason) }
    if line.gift == some(number) { line.canceled(:gift_canceled) } else { line }
  })
}

fn after_silence(lines: Lines, number: Int, notice: Int, today: Date) -> Lines {
  require lines.has(number) and lines[number].pending_through is not none
  claim if succeeds {
    keeps_every_rule(lines, number, :mark_sent(notice), today, result)
  }

  covering_accessories(lines, number, lines[number].sending(notice, today))
}

fn after_asking(lines: Lines, number: Int, notice: Int, today: Date) -> Lines {
  require lines.has(number) and lines[number].pending_through is none
  claim if succeeds {
    keeps_every_rule(lines, number, :mark_sent(notice), today, result)
  }

  asked = lines[number].sending(notice, today)
  prove lines[number].asked_through is some(date)
    and is_given_time(lines[number], asked, time_given(lines[number], date, today))
  changed = map_lines(lines, (n, line) => {
    if n == number { return asked }
    if line.gift == some(number) { line.holding_through(asked.held_through) } else { line }
  })

  prove keeps_terms(lines, changed)
  prove every n, _ in lines {
    has_right_time(lines, changed, number, n, :mark_sent(notice), today)
  }

  prove if ties_hold(lines) { ties_hold(changed) }
  prove if ties_hold(lines) and times_are_short(lines, today) { times_are_short(changed, today) }
  changed
}

fn after_yes(lines: Lines, number: Int, notice: Int, today: Date) -> Lines {
  require lines.has(number)
  claim if succeeds {
    keeps_every_rule(lines, number, :accept(notice), today, result)
  }

  accepted = lines[number].accepting(notice, today)
  if lines[number].proposed_date() is none { return lines }
  covering_accessories(lines, number, accepted)
}

// Puts in a line whose notice has been accepted, and lets its accessories wait as long.
fn covering_accessories(lines: Lines, number: Int, accepted: Line) -> Lines {
  map_lines(lines, (n, line) => {
    if n == number { return accepted }
    if line.gift == some(number) { line.waiting_through(accepted.accepted_through) } else { line }
  })
}

fn after_tie(lines: Lines, number: Int, gift_number: Int, today: Date) -> Lines {
  require lines.has(number) and lines[number].is_open()
  claim if succeeds {
    keeps_every_rule(lines, number, :tie(gift_number), today, result)
  }

  gift = lines.get(gift_number) else fail Refusal.no_such_line
  check_is_live(lines, gift, today)

  // Ties don't chain, so they can't form a circle in which each line waits for another.
  has_accessories = lines.any((_, line) => line.is_open() and line.gift == some(number))
  if gift_number == number or gift.gift is not none or has_accessories { fail Refusal.chained_tie }
  if gift.notice_count == 0 { fail Refusal.gift_not_delayed }
  if lines[number].gift == some(gift_number) { return lines }

  accessory = lines[number].untied(today).tied_to(gift_number).holding_through(gift.held_through)
  tied = accessory.waiting_through(gift.accepted_through)
  prove keeps_own_date(lines[number], accessory) and has_no_new_proposal(lines[number], accessory)
  prove has_right_basis(lines[number], tied, true, :tie(gift_number))
  prove keeps_notices(lines[number], tied, true, :tie(gift_number))
  prove follows_tie(lines[number], tied, true, :tie(gift_number), false)
  changed = replacing(lines, number, tied)
  prove keeps_terms(lines, changed)
  prove if ties_hold(lines) { ties_hold(changed) }
  prove if times_are_short(lines, today) { times_are_short(changed, today) }
  changed
}

fn after_untying(lines: Lines, number: Int, today: Date) -> Lines {
  require lines.has(number) and lines[number].is_open()
  claim keeps_every_rule(lines, number, :untie, today, result)

  replacing(lines, number, lines[number].untied(today))
}

// An accessory that ran out with its gift is refused as one that ran out by itself is.
fn check_is_live(lines: Lines, line: Line, today: Date) {
  if line.canceled_for is some(:gift_canceled)
      and line.gift is some(gift)
      and gift_line(lines, gift).canceled_for is some(:consent_ran_out) {
    fail Refusal.consent_ran_out
  }

  line.check_is_live(today)
}
