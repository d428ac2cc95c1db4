// What an action has to do, for the claims in ../actions.stet.
part of backorder

// ## Terms

// The date that an action accepts for its line. A yes accepts any live notice, and sending one has
// silence accept it if it's pending.
spec fn accepted_by_action(line: Line, action: Action) -> Date? {
  match action {
    :accept(_) => line.asked_through else line.pending_through
    :mark_sent(_) => line.pending_through
    else => none
  }
}

// The number of the last day that sending a line's notice today gives, if that needs a yes.
spec fn time_given(line: Line, asked: Date, today: Date) -> Int {
  min(min(today.day_number() + 7, line.accepted_through.day_number() + 7), asked.day_number())
}

// Its time to answer ends on the day with this number, unless it already went on for longer.
spec fn is_given_time(was: Line, now: Line, day: Int) -> Bool {
  now.answer_through is some(last)
    and last.day_number() == max(day, was.answer_through?.day_number() else day)
}

spec fn waits_for_gift(lines: Lines, line: Line) -> Bool {
  line.gift is some(number) and not (lines.get(number) is some(gift) and gift.shipped > 0)
}

// A gift is another line that hasn't run out and has been delayed, and ties don't chain.
spec fn may_tie(lines: Lines, number: Int, gift_number: Int, today: Date) -> Bool {
  gift_number != number
    and lines.get(gift_number) is some(gift)
    and is_in_time(gift, today)
    and gift.notice_count > 0
    and gift.gift is none
    and every _, other in lines { not (has_units_left(other) and other.gift == some(number)) }
}

// The number of the day that a line is accepted through, if it's untied today.
spec fn accepted_day_if_untied(line: Line, today: Date) -> Int {
  accepted = line.accepted_through.day_number()
  if line.gift is none { return accepted }
  min(accepted, max(line.own_date().day_number(), today.day_number() + 7))
}

// The action ships the last unit of this open line's gift, and it has no live, sent notice.
spec fn is_untied_by_gift(lines: Lines, line: Line, number: Int, action: Action) -> Bool {
  action is :ship(units)
    and line.gift == some(number)
    and lines.get(number) is some(gift)
    and gift.shipped + units == gift.quantity
    and has_units_left(line)
    and not live_notice_was_sent(line)
}

// ## When an action is taken

// No action is taken on a line that's closed or has run out. On any other, it's taken exactly when
// this says.
spec fn is_allowed(lines: Lines, number: Int, action: Action, today: Date) -> Bool {
  line = lines.get(number) else return false
  is_in_time(line, today) and match action {
    :ship(units) => today <= line.accepted_through
      and line.shipped + units <= line.quantity
      and not waits_for_gift(lines, line)
    :mark_sent(notice) =>
      notice == line.notice_count and line.proposed_date() is not none and line.unsent_notices > 0
    :accept(notice) => notice == line.notice_count
    :tie(gift) => may_tie(lines, number, gift, today)
    :cancel(_) | :untie => true
  }
}

// ## What each action does

// Exactly those units are counted, on that line alone. The only other lines that change are the
// accessories that a gift's last unit unties.
spec fn ships_exactly(
  lines: Lines,
  number: Int,
  units: Units,
  today: Date,
  changed: Lines,
) -> Bool {
  changed[number].shipped == lines[number].shipped + units and every n, was in lines {
    n == number
      or changed[n]
        == if is_untied_by_gift(lines, was, number, :ship(units)) { was.untied(today) } else { was }
  }
}

// A cancel refunds exactly the unshipped units of the line and its accessories.
spec fn refunds_exactly(lines: Lines, number: Int, reason: Reason, changed: Lines) -> Bool {
  changed[number].canceled_for == some(reason) and every n, was in lines {
    if n == number or was.gift == some(number) {
      changed[n].refunded_units() == was.quantity - was.shipped
        and changed[n].refunded_cents() == (was.quantity - was.shipped) * was.unit_cents
        and (n == number
          or not has_units_left(was)
          or changed[n].canceled_for is some(:gift_canceled))
    } else {
      changed[n] == was
    }
  }
}

// A yes or a mark only changes the line and its accessories, and only if its notice is live. It
// moves no date but to the one in that notice. Once that's accepted, they may all wait until it.
spec fn accepts_just_its_notice(lines: Lines, number: Int, action: Action, changed: Lines) -> Bool {
  named = lines[number]
  every n, was in lines {
    if (n == number or was.gift == some(number)) and named.proposed_date() is some(proposed) {
      (changed[n].accepted_through == was.accepted_through
          or changed[n].accepted_through == proposed)
        and if has_units_left(was) and accepted_by_action(named, action) is some(date) {
          changed[n].accepted_through >= date
        }
    } else {
      changed[n] == was
    }
  }
}

// Tying or untying changes no other line.
spec fn ties_as_asked(
  lines: Lines,
  number: Int,
  action: Action,
  today: Date,
  changed: Lines,
) -> Bool {
  (was, now) = (lines[number], changed[number])
  (every n, other in lines { n == number or changed[n] == other })
    // Asking for the tie that a line already has, or for none when it has none, changes nothing.
    and (if now.gift == was.gift { now == was })
    // Untying takes back the wait, apart from a week.
    and (if action is :untie {
      now == was.untied(today)
        and now.accepted_through.day_number() == accepted_day_if_untied(was, today)
    })
    // A new tie takes back the last one's wait, and accepts what's been accepted for its own gift.
    and if action is :tie(gift) and was.gift != some(gift) {
      now.accepted_through.day_number()
        == max(accepted_day_if_untied(was, today), lines[gift].accepted_through.day_number())
    }
}

// ## What every action keeps to

// An accessory doesn't ship before its gift.
spec fn ships_after_gift(lines: Lines, changed: Lines) -> Bool {
  every n, was in lines {
    if changed[n].shipped != was.shipped and was.gift is some(gift) {
      lines.get(gift) is some(line) and line.shipped > 0
    }
  }
}

// What's true of any action that's taken. `after` is too large to prove with all of its helpers
// opened at once, so those claim this too.
spec fn keeps_every_rule(
  lines: Lines,
  number: Int,
  action: Action,
  today: Date,
  changed: Lines,
) -> Bool {
  opaque
  keeps_terms(lines, changed)
    and (if ties_are_sound(lines) { ties_are_sound(changed) })
    and (if ties_are_sound(lines) and times_are_short(lines, today) {
      times_are_short(changed, today)
    })
    and every n, was in lines {
      changed.get(n) is some(now)
        and lines.get(number) is some(named)
        and keeps_notices(was, now, is_marked: n == number and action is :mark_sent(_))
        and needs_its_action(was, now, named, action, today)
        and follows_tie(
          was,
          now,
          n == number,
          action,
          n != number and is_untied_by_gift(lines, was, number, action),
        )
        and has_right_basis(was, now, n == number, action)
        and has_right_time(lines, changed, number, n, action, today)
    }
}

// Nothing ships after its accepted date, only a yes, silence or a tie makes that date later, and
// only a cancel refunds anything.
spec fn needs_its_action(was: Line, now: Line, named: Line, action: Action, today: Date) -> Bool {
  (now.shipped == was.shipped or (action is :ship(_) and today <= was.accepted_through))
    and (now.accepted_through <= was.accepted_through
      or accepted_by_action(named, action) is not none
      or action is :tie(_))
    and (now.canceled_for == was.canceled_for or action is :cancel(_))
}

// A tie is made as it was asked for, and lasts until that line is tied again or is untied, by its
// customer or by its gift's last unit. Only then does the line's date move back.
spec fn follows_tie(was: Line, now: Line, is_named: Bool, action: Action, is_untied: Bool) -> Bool {
  gift: Int? = match action {
    :tie(number) if is_named => some(number)
    :untie if is_named => none
    :ship(_) if is_untied => none
    else => was.gift
  }

  now.gift == gift
    and (now.accepted_through >= was.accepted_through
      or (was.gift is not none and gift != was.gift))
}

// A date that's accepted from a line's own notice becomes its own, and nothing else changes an own
// date. Silence only accepts the line's first notice to be sent. Any other date that moves is put
// down to a tie, unless it moves back to the line's own.
spec fn has_right_basis(was: Line, now: Line, is_named: Bool, action: Action) -> Bool {
  if is_named and accepted_by_action(was, action) is some(date) {
    basis: Basis = if action is :accept(_) { :yes } else { :silence }
    return (now.accepted_through, now.accepted_by) == (date, basis)
      and (now.own_date(), now.own_basis()) == (date, basis)
      and (basis is :yes or last_sent(was) == 0)
  }

  keeps_own_date(was, now)
    and if now.accepted_through == was.accepted_through {
      now.accepted_by == was.accepted_by
    } else if now.accepted_through == was.own_date() {
      now.accepted_by == was.own_basis()
    } else {
      now.accepted_by is :tie
    }
}

// Sending a notice that needs a yes gives time to its line and its open accessories, and a new
// accessory gets its gift's. Nothing else changes a time to answer.
spec fn has_right_time(
  lines: Lines,
  changed: Lines,
  number: Int,
  n: Int,
  action: Action,
  today: Date,
) -> Bool {
  (was, now) = (lines[n], changed[n])
  if action is :mark_sent(_) and lines[number].asked_through is some(asked) {
    if n == number {
      return is_given_time(was, now, time_given(was, asked, today))
    }

    if has_units_left(was) and was.gift == some(number) {
      return changed[number].answer_through is some(last)
        and is_given_time(was, now, last.day_number())
    }
  }

  if action is :tie(gift)
      and n == number
      and was.gift != some(gift)
      and lines[gift].answer_through is some(last) {
    return is_given_time(was, now, last.day_number())
  }

  now.answer_through == was.answer_through
}

// ## Lemmas

proof fn giving_time_keeps_the_order(
  lines: Lines,
  number: Int,
  asked: Line,
  changed: Lines,
  today: Date,
) {
  require lines.has(number),
    changed.get(number) == some(asked),
    every n, _ in changed { lines.has(n) }
  require lines[number].asked_through is some(date)
    and is_given_time(lines[number], asked, time_given(lines[number], date, today))
  require every n, was in lines {
    changed.get(n) is some(now)
      and (
        now.gift,
        now.canceled_for,
        now.shipped,
        now.quantity,
        now.notice_count,
        now.accepted_through,
      )
        == (
          was.gift,
          was.canceled_for,
          was.shipped,
          was.quantity,
          was.notice_count,
          was.accepted_through,
        )
      and if n != number and has_units_left(was) and was.gift == some(number) {
        asked.answer_through is some(last) and is_given_time(was, now, last.day_number())
      } else {
        n == number or now.answer_through == was.answer_through
      }
  }

  claim if ties_are_sound(lines) { ties_are_sound(changed) }
  claim if ties_are_sound(lines) and times_are_short(lines, today) {
    times_are_short(changed, today)
  }
}
