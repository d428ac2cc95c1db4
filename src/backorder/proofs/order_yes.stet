// What a yes for the whole order has to do, for the claims in ../order_yes.stet.
part of backorder

// Each line gets the date in its own notice, and then its gift's, and never another line's.
spec fn gives_each_line_its_date(
  lines: Lines,
  named: Issued,
  latest: Map<Int, Issued>,
  today: Date,
  yes: OrderYes,
) -> Bool {
  every n, was in lines {
    yes.answered.get(n) is some(answered)
      and yes.covered.get(n) is some(now)
      and has_taken(was, answered, date_taken(lines, n, named, latest, today))
      and has_followed(answered, now, date_taken(lines, was.gift, named, latest, today))
      and only_waits_longer(was, now)
  }
}

// Exactly the notices that were accepted are listed, lowest first.
spec fn lists_what_it_accepted(
  lines: Lines,
  named: Issued,
  latest: Map<Int, Issued>,
  today: Date,
  ids: [Int],
) -> Bool {
  ids.is_sorted() and every id: Int {
    ids.has(id) == any n, notice in latest {
      notice.id == id and date_taken(lines, n, named, latest, today) is not none
    }
  }
}

// ## Terms

// The date that a yes for the order accepts from a line's own notice. That has to be live, no newer
// than the named one, and either sent or on the named line.
spec fn date_taken(
  lines: Lines,
  number: Int?,
  named: Issued,
  latest: Map<Int, Issued>,
  today: Date,
) -> Date? {
  opaque
  n = try number
  (line, notice) = (try lines.get(n), try latest.get(n))
  if is_in_time(line, today)
      and notice.number == line.notice_count
      and notice.batch <= named.batch
      and (n == named.line_number or last_sent(line) == notice.number) {
    line.asked_through else line.pending_through
  } else {
    none
  }
}

// A line's accepted date, if that has moved later.
spec fn new_date(before: Lines, after: Lines, number: Int?) -> Date? {
  n = try number
  date = (try after.get(n)).accepted_through
  if date > (try before.get(n)).accepted_through { date } else { none }
}

// A line that takes a date has it as its own, by a yes. Any other is left as it was.
spec fn has_taken(was: Line, now: Line, taken: Date?) -> Bool {
  date = taken else return now == was
  (now.accepted_through, now.own_date()) == (date, date)
    and now.accepted_by is :yes
    and now.proposed_date() is none
}

// An open accessory gets any later date that its gift took, and keeps its own for when it's untied.
spec fn has_followed(was: Line, now: Line, taken_by_gift: Date?) -> Bool {
  if has_units_left(was) and taken_by_gift is some(date) and date > was.accepted_through {
    now.accepted_through == date and now.accepted_by is :tie and keeps_own_date(was, now)
  } else {
    now == was
  }
}

// No date moves back. Nothing is shipped, canceled, tied, issued or sent, and no time is given.
spec fn only_waits_longer(was: Line, now: Line) -> Bool {
  opaque
  now.accepted_through >= was.accepted_through
    and now.own_date() >= was.own_date()
    and (has_units_left(was) or now == was)
    and (now.number, now.product_id, now.quantity, now.unit_cents, now.promised_on)
      == (was.number, was.product_id, was.quantity, was.unit_cents, was.promised_on)
    and (now.shipped, now.canceled_for, now.gift, now.answer_through)
      == (was.shipped, was.canceled_for, was.gift, was.answer_through)
    and keeps_notices(was, now, is_marked: false)
}

// ## Lemmas

proof fn waits_add_up(first: Line, second: Line, third: Line) {
  require only_waits_longer(first, second), only_waits_longer(second, third)
  claim only_waits_longer(first, third)
}

proof fn longer_waits_keep_the_order(lines: Lines, covered: Lines, today: Date) {
  require every n, _ in covered { lines.has(n) }
  require every n, was in lines { covered.get(n) is some(now) and only_waits_longer(was, now) }
  claim keeps_terms(lines, covered)
  claim if times_are_short(lines, today) { times_are_short(covered, today) }
}

proof fn following_keeps_ties(lines: Lines, answered: Lines, covered: Lines) {
  require ties_are_sound(lines), every n, _ in covered { lines.has(n) }
  require every n, was in lines {
    answered.get(n) is some(half)
      and covered.get(n) is some(now)
      and only_waits_longer(was, half)
      and only_waits_longer(was, now)
      and has_followed(half, now, new_date(lines, answered, was.gift))
  }

  claim ties_are_sound(covered)
}
