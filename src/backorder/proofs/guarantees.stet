// What must never happen to a customer, in their own words. Each of these follows an order through
// several steps, in the way that ledger.stet takes them.
part of backorder

// ## Silence and a yes

// Once I've been sent a notice for a line, my silence accepts no other, whatever the dates do.
pub proof fn silence_accepts_no_second_notice(
  lines: Lines,
  number: Int,
  first: Int,
  sent_on: Date,
  expected: Map<Int, Date>,
  policy: Policy,
  second: Int,
  today: Date,
) {
  claim if after(lines, number, :mark_sent(first), sent_on) returns sent
      and caught_up(sent, expected, today, policy) returns later
      and after(later, number, :mark_sent(second), today) returns now {
    now[number].accepted_through == sent[number].accepted_through
  }

  // Only a line that's never been sent a notice can have a pending one.
  if after(lines, number, :mark_sent(first), sent_on) returns sent {
    prove sent.has(number) and last_sent(sent[number]) > 0
    if caught_up(sent, expected, today, policy) returns later {
      prove later.has(number) and does_nothing_else(sent[number], later[number])
      prove later[number].pending_through is none
      if after(later, number, :mark_sent(second), today) returns now {
        prove now.has(number) and now[number].gift == later[number].gift
        prove now[number].accepted_through >= later[number].accepted_through
        prove now[number].accepted_through <= later[number].accepted_through
      }
    }
  }
}

// My yes never makes me wait past the date that its notice showed, whatever the dates did since.
pub proof fn yes_is_to_the_date_shown(
  lines: Lines,
  number: Int,
  expected: Map<Int, Date>,
  today: Date,
  policy: Policy,
) {
  claim if lines.get(number) is some(seen)
      and seen.proposed_date() is some(shown)
      and after(
        caught_up(lines, expected, today, policy),
        number,
        :accept(seen.notice_count),
        today,
      ) returns now {
    now[number].accepted_through <= shown
  }
}

// ## A yes for the whole order

// My yes for the order never makes a line wait past the dates that its notice and its gift's showed
// when the notice that I answered was issued, whatever the dates did since.
pub proof fn order_yes_is_to_the_dates_shown(
  seen: Lines,
  named: Issued,
  expected: Map<Int, Date>,
  latest: Map<Int, Issued>,
  today: Date,
  policy: Policy,
) {
  // Any notice that came afterward is in a later batch.
  require every n, notice in latest {
    seen.get(n) is some(line) and (notice.number <= line.notice_count or notice.batch > named.batch)
  }

  claim if caught_up(seen, expected, today, policy) returns lines
      and after_order_yes(lines, named, latest, today) returns yes {
    every n, was in seen {
      yes.covered.get(n) is some(now)
        and (now.accepted_through == was.accepted_through
          or was.proposed_date() == some(now.accepted_through)
          or (was.gift is some(gift)
            and seen.get(gift)?.proposed_date() == some(now.accepted_through)))
    }
  }

  if caught_up(seen, expected, today, policy) returns lines
      and after_order_yes(lines, named, latest, today) returns yes {
    prove every n: Int {
      if date_taken(lines, n, named, latest, today) is some(date) {
        seen.get(n)?.proposed_date() == some(date)
      }
    }

    prove every n, was in lines {
      yes.covered.get(n) is some(now)
        and (now.accepted_through == was.accepted_through
          or date_taken(lines, n, named, latest, today) == some(now.accepted_through)
          or (was.gift is some(gift)
            and date_taken(lines, gift, named, latest, today) == some(now.accepted_through)))
    }
  }
}

// The date in a line's live notice, if I was sent that notice or I'm answering it.
spec fn date_i_was_told(lines: Lines, number: Int?, named: Issued) -> Date? {
  n = try number
  line = try lines.get(n)
  is_named = (n, line.notice_count) == (named.line_number, named.number)
  if is_named or last_sent(line) == line.notice_count { line.proposed_date() } else { none }
}

// My yes for the order never has a line wait for a date that I wasn't told, for it or for its gift.
pub proof fn order_yes_is_to_dates_i_was_told(
  lines: Lines,
  named: Issued,
  latest: Map<Int, Issued>,
  today: Date,
) {
  claim if after_order_yes(lines, named, latest, today) returns yes {
    every n, was in lines {
      yes.covered.get(n) is some(now)
        and (now.own_date() == was.own_date()
          or date_i_was_told(lines, n, named) == some(now.own_date()))
        and (now.accepted_through == was.accepted_through
          or date_i_was_told(lines, n, named) == some(now.accepted_through)
          or date_i_was_told(lines, was.gift, named) == some(now.accepted_through))
    }
  }
}

// ## Accessories

// I'm never left paying for an accessory whose gift was canceled, whatever the dates did meanwhile.
pub proof fn accessory_is_refunded_with_gift(
  lines: Lines,
  accessory: Int,
  gift: Int,
  tied_on: Date,
  expected: Map<Int, Date>,
  today: Date,
  policy: Policy,
  reason: Reason,
) {
  claim if after(lines, accessory, :tie(gift), tied_on) returns tied
      and after(
        caught_up(tied, expected, today, policy),
        gift,
        :cancel(reason),
        today,
      ) returns now {
    now[accessory].refunded_cents()
      == (lines[accessory].quantity - lines[accessory].shipped) * lines[accessory].unit_cents
  }

  prove if after(lines, accessory, :tie(gift), tied_on) returns tied
      and caught_up(tied, expected, today, policy) returns later {
    later.get(accessory) is some(line)
      and line.gift == some(gift)
      and (line.quantity, line.shipped, line.unit_cents)
        == (lines[accessory].quantity, lines[accessory].shipped, lines[accessory].unit_cents)
  }
}

// Once I untie an accessory, it doesn't ship after both its own date and a week, whatever the dates
// do, unless I consent again.
pub proof fn untying_ends_the_wait(
  lines: Lines,
  number: Int,
  untied_on: Date,
  expected: Map<Int, Date>,
  noticed_on: Date,
  policy: Policy,
  units: Units,
  today: Date,
) {
  claim if after(lines, number, :untie, untied_on) returns untied
      and lines[number].gift is not none
      and after(
        caught_up(untied, expected, noticed_on, policy),
        number,
        :ship(units),
        today,
      ) returns _ {
    today <= lines[number].own_date() or today.day_number() <= untied_on.day_number() + 7
  }
}

// Untying never makes my line run out on the spot, or takes away a date that I accepted for it.
pub proof fn untying_keeps_the_line(
  lines: Lines,
  number: Int,
  expected: Map<Int, Date>,
  today: Date,
  policy: Policy,
) {
  claim if after(lines, number, :untie, today) returns untied
      and caught_up(untied, expected, today, policy) returns now {
    is_in_time(now[number], today) and now[number].accepted_through >= lines[number].own_date()
  }

  // It's still in time once it's untied, and has no gift left to run out with.
  if after(lines, number, :untie, today) returns untied {
    prove is_in_time_at(lines, number, today)
    prove untied.has(number) and untied[number] == lines[number].untied(today)
    prove is_in_time(untied[number], today) and untied[number].gift is none
  }
}

// However my gift comes to be fully shipped, its accessory doesn't ship after both its own date and
// a week from then, unless I consent again or had a live, sent notice for it.
pub proof fn wait_ends_with_the_gift(
  lines: Lines,
  number: Int,
  acted_on: Int,
  action: Action,
  arrived_on: Date,
  expected: Map<Int, Date>,
  noticed_on: Date,
  policy: Policy,
  units: Units,
  today: Date,
) {
  claim if lines.get(number) is some(accessory)
      and not live_notice_was_sent(accessory)
      and accessory.gift is some(n)
      and lines.get(n) is some(gift)
      and gift.shipped < gift.quantity
      and after(lines, acted_on, action, arrived_on) returns arrived
      and arrived[n].shipped == gift.quantity
      and after(
        caught_up(arrived, expected, noticed_on, policy),
        number,
        :ship(units),
        today,
      ) returns _ {
    today <= accessory.own_date() or today.day_number() <= arrived_on.day_number() + 7
  }

  if lines.get(number) is some(accessory)
      and not live_notice_was_sent(accessory)
      and accessory.gift is some(n)
      and lines.get(n) is some(gift)
      and gift.shipped < gift.quantity
      and after(lines, acted_on, action, arrived_on) returns arrived {
    prove arrived.has(n) and arrived.has(number)
    if arrived[n].shipped == gift.quantity {
      prove action is :ship(_)
      prove acted_on == n
      prove not has_units_left(arrived[number])
        or arrived[number].accepted_through.day_number()
          == accepted_day_if_untied(accessory, arrived_on)
    }
  }
}

// ## Deadlines

// My line isn't canceled before the end of the deadline that I'm shown, and it is after that.
pub proof fn deadline_is_the_last_day(
  lines: Lines,
  number: Int,
  expected: Map<Int, Date>,
  today: Date,
  policy: Policy,
) {
  claim if lines.get(number) is some(seen)
      and deadline(lines, seen) is some(shown)
      and caught_up(lines, expected, today, policy) returns now {
    has_units_left(now[number]) == (today <= shown)
  }
}

// Once that deadline has passed, that's the reason I'm given for whatever I ask of the line, or if
// I name it as a gift. It makes no difference whether it ran out alone or with its gift.
pub proof fn running_out_is_the_reason_given(
  lines: Lines,
  number: Int,
  expected: Map<Int, Date>,
  today: Date,
  policy: Policy,
  acted_on: Int,
  action: Action,
) {
  claim if lines.get(number) is some(seen)
      and deadline(lines, seen) is some(shown)
      and today > shown
      and caught_up(lines, expected, today, policy) returns now
      and if acted_on == number {
        action is not :mark_sent(_)
      } else {
        action == :tie(number) and is_in_time_at(now, acted_on, today)
      } {
    after(now, acted_on, action, today) fails Refusal.consent_ran_out
  }
}

// However often it has slipped, my line isn't left open over a week after my last accepted date.
// A new order's times are short, since it has none, and each step keeps them so.
pub proof fn hold_ends_within_a_week(
  lines: Lines,
  last_changed_on: Date,
  expected: Map<Int, Date>,
  today: Date,
  policy: Policy,
) {
  require times_are_short(lines, last_changed_on)

  claim if last_changed_on <= today { times_are_short(lines, today) }
  claim if caught_up(lines, expected, today, policy) returns now {
    every _, line in now {
      if has_units_left(line) { today.day_number() <= line.accepted_through.day_number() + 7 }
    }
  }
}

// Nothing brings that deadline forward, unless I tie or untie that line myself, or its gift's last
// unit ships while I have no live, sent notice for it.
pub proof fn deadline_never_comes_forward(
  lines: Lines,
  number: Int,
  expected: Map<Int, Date>,
  today: Date,
  policy: Policy,
  acted_on: Int,
  action: Action,
) {
  require ties_are_sound(lines)

  claim if lines.get(number) is some(seen)
      and deadline(lines, seen) is some(shown)
      and caught_up(lines, expected, today, policy) returns now
      and deadline(now, now[number]) is some(date) {
    date >= shown
  }

  claim if lines.get(number) is some(seen)
      and deadline(lines, seen) is some(shown)
      and not (acted_on == number and action is :tie(_) | :untie)
      and not is_untied_by_gift(lines, seen, acted_on, action)
      and after(lines, acted_on, action, today) returns now
      and deadline(now, now[number]) is some(date) {
    date >= shown
  }

  // The line keeps its tie and its gift has none, so neither's last day can come forward.
  if lines.get(number) is some(seen)
      and has_units_left(seen)
      and not (acted_on == number and action is :tie(_) | :untie)
      and not is_untied_by_gift(lines, seen, acted_on, action)
      and after(lines, acted_on, action, today) returns now {
    prove now.has(number) and now[number].gift == seen.gift
    prove now[number].last_day() >= seen.last_day()
    if seen.gift is some(n) {
      prove lines.has(n) and now.has(n) and lines[n].gift is none
      prove now[n].last_day() >= lines[n].last_day()
      prove if has_units_left(now[n]) { has_units_left(lines[n]) }
    }
  }
}

// My yes for the order never brings a line's deadline forward.
pub proof fn order_yes_keeps_deadlines(
  lines: Lines,
  number: Int,
  named: Issued,
  latest: Map<Int, Issued>,
  today: Date,
) {
  claim if lines.get(number) is some(seen)
      and deadline(lines, seen) is some(shown)
      and after_order_yes(lines, named, latest, today) returns yes
      and deadline(yes.covered, yes.covered[number]) is some(date) {
    date >= shown
  }

  if after_order_yes(lines, named, latest, today) returns yes and lines.get(number) is some(seen) {
    last_day_is_kept(seen, yes.covered[number])
    if seen.gift is some(n) and lines.get(n) is some(gift) {
      last_day_is_kept(gift, yes.covered[n])
    }
  }
}

proof fn last_day_is_kept(was: Line, now: Line) {
  require only_waits_longer(was, now)
  claim now.last_day() >= was.last_day() and now.gift == was.gift and now.is_open() == was.is_open()
}
