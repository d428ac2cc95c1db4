// What staff and customers can do to one line of an order.
part of backorder

pub type Action =
  | ship(Units)
  | cancel(Reason)
  | mark_sent(notice: Int)
  | accept(notice: Int)
  | tie(gift: Int)
  | untie

// Returns the lines after an action on the one with this number, or fails with a Refusal. The
// caller has to bring them up to date first.
pub fn after(lines: Lines, number: Int, action: Action, today: Date) -> Lines {
  claim never panics except [no_such_row]
  claim succeeds == is_allowed(lines, number, action, today)
  claim if succeeds { keeps_every_rule(lines, number, action, today, result) }
  claim if succeeds { ships_after_gift(lines, result) }

  claim if succeeds and action is :ship(units) {
    ships_exactly(lines, number, units, today, result)
  }

  claim if succeeds and action is :cancel(reason) { refunds_exactly(lines, number, reason, result) }
  claim if succeeds and action is :accept(_) | :mark_sent(_) {
    accepts_just_its_notice(lines, number, action, result)
  }

  claim if succeeds and action is :tie(_) | :untie {
    ties_as_asked(lines, number, action, today, result)
  }

  check_action(lines, number, action, today)
  match action {
    :ship(units) => after_shipment(lines, number, units, today)
    :cancel(reason) => after_cancel(lines, number, reason)
    :mark_sent(_) if lines[number].pending_through is not none =>
      after_silence(lines, number, today)
    :mark_sent(_) => after_asking(lines, number, today)
    :accept(_) => after_yes(lines, number)
    :tie(gift) => after_tie(lines, number, gift, today)
    :untie => after_untying(lines, number, today)
  }
}

fn after_shipment(lines: Lines, number: Int, units: Units, today: Date) -> Lines {
  proved require is_allowed(lines, number, :ship(units), today)
  claim keeps_every_rule(lines, number, :ship(units), today, result)

  shipped = lines[number].shipping(units)
  if shipped.is_open() { return replacing(lines, number, shipped) }

  // There's no gift left to wait for. But a live, sent notice has an `answer_by` that has to stand.
  map_lines(lines, (n, other) => {
    if n == number { return shipped }
    is_untied = other.gift == some(number) and not other.has_live_sent_notice()
    if is_untied { other.untied(today) } else { other }
  })
}

fn after_cancel(lines: Lines, number: Int, reason: Reason) -> Lines {
  require lines.has(number)
  claim every today: Date {
    keeps_every_rule(lines, number, :cancel(reason), today, result)
  }

  map_lines(lines, (n, line) => {
    if n == number { return line.canceled(reason) }
    if line.gift == some(number) { line.canceled(:gift_canceled) } else { line }
  })
}

fn after_silence(lines: Lines, number: Int, today: Date) -> Lines {
  require lines.has(number) and lines[number].pending_through is not none
  claim keeps_every_rule(lines, number, :mark_sent(lines[number].notice_count), today, result)

  covering_accessories(lines, number, lines[number].sending(today))
}

fn after_asking(lines: Lines, number: Int, today: Date) -> Lines {
  require lines.has(number) and lines[number].asked_through is not none
  claim keeps_every_rule(lines, number, :mark_sent(lines[number].notice_count), today, result)

  asked = lines[number].sending(today)
  prove lines[number].asked_through is some(date)
    and is_given_time(lines[number], asked, time_given(lines[number], date, today))
  changed = map_lines(lines, (n, line) => {
    if n == number { return asked }
    if line.gift == some(number) { line.with_time_to_answer(asked.answer_through) } else { line }
  })

  prove keeps_terms(lines, changed)
  spec mark = Action.mark_sent(lines[number].notice_count)
  prove every n, _ in lines { has_right_time(lines, changed, number, n, mark, today) }
  prove every n, was in lines { keeps_notices(was, changed[n], is_marked: n == number) }
  prove every n, was in lines { has_right_basis(was, changed[n], n == number, mark) }
  proof giving_time_keeps_the_order(lines, number, asked, changed, today)
  changed
}

fn after_yes(lines: Lines, number: Int) -> Lines {
  require lines.has(number)
  claim every today: Date {
    keeps_every_rule(lines, number, :accept(lines[number].notice_count), today, result)
  }

  if lines[number].proposed_date() is none { return lines }
  covering_accessories(lines, number, lines[number].accepting())
}

// Puts in a line whose notice has been accepted, and lets its accessories wait as long.
fn covering_accessories(lines: Lines, number: Int, accepted: Line) -> Lines {
  map_lines(lines, (n, line) => {
    if n == number { return accepted }
    if line.gift == some(number) { line.waiting_through(accepted.accepted_through) } else { line }
  })
}

fn after_tie(lines: Lines, number: Int, gift_number: Int, today: Date) -> Lines {
  proved require is_allowed(lines, number, :tie(gift_number), today)
  claim keeps_every_rule(lines, number, :tie(gift_number), today, result)

  if lines[number].gift == some(gift_number) { return lines }

  gift = lines[gift_number]
  accessory =
    lines[number].untied(today).tied_to(gift_number).with_time_to_answer(gift.answer_through)
  tied = accessory.waiting_through(gift.accepted_through)
  prove keeps_own_date(lines[number], accessory) and has_no_new_proposal(lines[number], accessory)
  prove has_right_basis(lines[number], tied, true, :tie(gift_number))
  prove keeps_notices(lines[number], tied, is_marked: false)
  prove follows_tie(lines[number], tied, true, :tie(gift_number), false)
  changed = replacing(lines, number, tied)
  prove keeps_terms(lines, changed)
  prove if ties_are_sound(lines) { ties_are_sound(changed) }
  prove if times_are_short(lines, today) { times_are_short(changed, today) }
  changed
}

fn after_untying(lines: Lines, number: Int, today: Date) -> Lines {
  require lines.has(number) and lines[number].is_open()
  claim keeps_every_rule(lines, number, :untie, today, result)

  replacing(lines, number, lines[number].untied(today))
}
