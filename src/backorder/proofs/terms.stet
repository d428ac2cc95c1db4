// The terms that all the claims share. They're written apart from the code, even where they look
// like it, so that one slip can't change both.
part of backorder

spec fn has_units_left(line: Line) -> Bool {
  line.canceled_for is none and line.shipped < line.quantity
}

spec fn has_time_to_answer(line: Line, day: Date) -> Bool {
  line.answer_through is some(last) and day <= last
}

// It's open and within its own last day, though it may be on hold.
spec fn is_in_time(line: Line, today: Date) -> Bool {
  has_units_left(line) and (today <= line.accepted_through or has_time_to_answer(line, today))
}

spec fn is_in_time_at(lines: Lines, number: Int, today: Date) -> Bool {
  lines.get(number) is some(line) and is_in_time(line, today)
}

spec fn has_run_out_alone(line: Line, today: Date) -> Bool {
  has_units_left(line) and not is_in_time(line, today)
}

spec fn gift_has_run_out(lines: Lines, line: Line, today: Date) -> Bool {
  line.gift is some(number) and lines.get(number) is some(gift) and has_run_out_alone(gift, today)
}

spec fn has_as_much_time(line: Line, other: Line) -> Bool {
  if other.answer_through is some(last) { has_time_to_answer(line, last) } else { true }
}

// No line is lost or added, what was bought stays the same, no line's own date or time to answer
// moves back, and a line that's shipped or canceled is final.
spec fn keeps_terms(before: Lines, after: Lines) -> Bool {
  (every n, _ in after { before.has(n) }) and every n, was in before {
    after.get(n) is some(now)
      and (now.number, now.product_id, now.quantity, now.unit_cents, now.promised_on)
        == (was.number, was.product_id, was.quantity, was.unit_cents, was.promised_on)
      and now.own_date() >= was.own_date()
      and has_as_much_time(now, was)
      and (has_units_left(was) or now == was)
  }
}

// No accessory is left waiting for a gift that's canceled, or that's itself waiting for another
// line. Nor does one run out while it waits.
spec fn ties_are_sound(lines: Lines) -> Bool {
  every _, line in lines {
    if has_units_left(line) and line.gift is some(number) {
      lines.get(number) is some(gift)
        and gift.canceled_for is none
        and gift.gift is none
        and gift.notice_count > 0
        and gift.accepted_through <= line.accepted_through
        and has_as_much_time(line, gift)
    }
  }
}

// No time to answer ends more than a week after its line's accepted date, or after today.
spec fn times_are_short(lines: Lines, today: Date) -> Bool {
  every _, line in lines {
    if line.answer_through is some(last) {
      last.day_number() <= min(line.accepted_through.day_number(), today.day_number()) + 7
    }
  }
}

// The number of the last notice that was sent for a line, or 0 if none was.
spec fn last_sent(line: Line) -> Int { line.notice_count - line.unsent_notices }

spec fn live_notice_was_sent(line: Line) -> Bool {
  line.proposed_date() is not none and last_sent(line) == line.notice_count
}

spec fn keeps_own_date(was: Line, now: Line) -> Bool {
  now.own_date() == was.own_date() and now.own_basis() == was.own_basis()
}

// Its live notice has been closed, or else is just as it was.
spec fn has_no_new_proposal(was: Line, now: Line) -> Bool {
  now.proposed_date() is none
    or (now.asked_through, now.pending_through) == (was.asked_through, was.pending_through)
}

// No notice is issued, so an old one can't become the latest again. A notice stays live until its
// date is accepted or its line is closed, and only a mark counts as sending it.
spec fn keeps_notices(was: Line, now: Line, is_marked: Bool) -> Bool {
  now.notice_count == was.notice_count
    and has_no_new_proposal(was, now)
    and now.unsent_notices == (if is_marked { 0 } else { was.unsent_notices })
    and if was.proposed_date() is some(date) and has_units_left(now) {
      date <= now.accepted_through or now.proposed_date() == some(date)
    }
}
