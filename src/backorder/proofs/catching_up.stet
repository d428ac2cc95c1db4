// What bringing an order up to date has to do to each line, for the claims of `caught_up`.
part of backorder

// Exactly the lines that have run out are canceled, with their accessories.
spec fn cancels_what_ran_out(lines: Lines, was: Line, now: Line, today: Date) -> Bool {
  if has_run_out_alone(was, today) {
    now.canceled_for is some(:consent_ran_out)
  } else if has_units_left(was) and gift_has_run_out(lines, was, today) {
    now.canceled_for is some(:gift_canceled)
  } else {
    now.canceled_for == was.canceled_for
  }
}

// Nothing ships, and no tie is made or ended. No notice is sent or accepted by itself, and none
// gives time until it's sent.
spec fn does_nothing_else(was: Line, now: Line) -> Bool {
  now.shipped == was.shipped
    and now.gift == was.gift
    and last_sent(now) == last_sent(was)
    and now.accepted_through == was.accepted_through
    and now.accepted_by == was.accepted_by
    and now.answer_through == was.answer_through
    and keeps_own_date(was, now)
}

spec fn tells_of_each_delay(was: Line, now: Line, expected: Date?, policy: Policy) -> Bool {
  // No live notice has any date but its product's.
  has_no_other_date = now.proposed_date() is none or now.proposed_date() == expected

  // A line that's left open and late has a live notice of its product's date.
  is_told = if has_units_left(now) and expected is some(date) {
    date <= now.accepted_through or now.proposed_date() == some(date)
  } else {
    true
  }

  // A notice never changes its date or its kind. That takes a new one, whose number has never been
  // used.
  changes_no_notice = now.notice_count > was.notice_count
    or (now.notice_count == was.notice_count and has_no_new_proposal(was, now))

  issues_one_notice(was, now, expected, policy)
    and has_no_other_date
    and is_told
    and changes_no_notice
}

// A line gets one notice for each delay that isn't accepted or in its live notice, and no more.
// That's pending if it's a short first delay, and otherwise needs a yes.
spec fn issues_one_notice(was: Line, now: Line, expected: Date?, policy: Policy) -> Bool {
  if has_units_left(now)
      and expected is some(date)
      and date > was.accepted_through
      and was.proposed_date() != some(date) {
    now.notice_count == was.notice_count + 1
      and if is_short_first_delay(was, date, policy) {
        now.pending_through == some(date)
      } else {
        now.asked_through == some(date)
      }
  } else {
    now.notice_count == was.notice_count
  }
}

// No notice was sent for it, nothing has moved its date, and this date is only a little later.
spec fn is_short_first_delay(line: Line, date: Date, policy: Policy) -> Bool {
  last_sent(line) == 0
    and line.accepted_through == line.promised_on
    and 0 < date.day_number() - line.promised_on.day_number() <= policy.short_delay_days
}
