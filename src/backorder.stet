// The rules for a whole order, in which an accessory can be tied to a gift. Every change to a
// stored line is worked out in this module. This file has what happens by itself as dates change,
// and its parts have what people do. The parts in backorder/proofs/ never run. They spell out the
// claims, and guarantees.stet there has what customers can rely on.
import sql { Row }
import time { Date }
import ./consent { Basis, Line, Policy, Reason, Units }

part backorder/actions, backorder/refusals, backorder/order_yes
part backorder/proofs/terms, backorder/proofs/catching_up, backorder/proofs/actions
part backorder/proofs/order_yes, backorder/proofs/guarantees

// An order's lines, by their numbers.
pub type Lines = Map<Int, Line>

// ## Catching up

// Returns the lines as they have to be today, when nobody has acted. `expected` has the date of
// each line's product, by the product's id.
pub fn caught_up(lines: Lines, expected: Map<Int, Date>, today: Date, policy: Policy) -> Lines {
  claim never panics except [no_such_row, consent.too_many_notices]
  claim keeps_terms(lines, result)
  claim if ties_are_sound(lines) { ties_are_sound(result) }
  claim if times_are_short(lines, today) { times_are_short(result, today) }
  claim every n, was in lines { cancels_what_ran_out(lines, was, result[n], today) }
  claim every n, was in lines { does_nothing_else(was, result[n]) }
  claim every n, was in lines {
    tells_of_each_delay(was, result[n], expected.get(was.product_id), policy)
  }

  changed = map_lines(lines, (_, line) => line_caught_up(line, lines, expected, today, policy))

  prove every n, was in lines {
    changed.get(n) is some(now)
      and now.accepted_through == was.accepted_through
      and if has_units_left(now) {
        has_units_left(was) and not gift_has_run_out(lines, was, today)
      } else {
        true
      }
  }

  // A gift that hasn't run out can still be one.
  prove every n, was in lines {
    if was.gift is none and was.notice_count > 0 and not has_run_out_alone(was, today) {
      changed.get(n) is some(now) and now.canceled_for == was.canceled_for and now.notice_count > 0
    }
  }

  changed
}

fn line_caught_up(
  line: Line,
  lines: Lines,
  expected: Map<Int, Date>,
  today: Date,
  policy: Policy,
) -> Line {
  claim result.gift == line.gift

  if has_run_out(lines, line, today) {
    // One that's still in time itself has run out with its gift.
    line.canceled(if line.is_in_time(today) { :gift_canceled } else { :consent_ran_out })
  } else {
    line.expecting(expected.get(line.product_id) else no_such_row(), today, policy)
  }
}

// ## Running out

// Whether a line has run out, alone or with its gift. The answer is the same before and after it's
// canceled for that, so a late review changes no status or refusal.
pub fn has_run_out(lines: Lines, line: Line, today: Date) -> Bool {
  match line.canceled_for {
    none => deadline(lines, line) is some(day) and today > day
    some(:consent_ran_out) => true
    some(:gift_canceled) =>
      line.gift is some(gift) and gift_line(lines, gift).canceled_for is some(:consent_ran_out)
    some(:customer_asked | :shop_canceled) => false
  }
}

// Returns the last day before an open line runs out, alone or with its gift.
pub fn deadline(lines: Lines, line: Line) -> Date? {
  claim never panics except [no_such_row]
  claim (result is not none) == has_units_left(line)

  if not line.is_open() { return none }
  gift_date = gift_deadline(lines, line) else return line.last_day()
  min(line.last_day(), gift_date)
}

// Returns the last day of a line's gift, while both are open.
pub fn gift_deadline(lines: Lines, line: Line) -> Date? {
  if not line.is_open() { return none }
  gift = gift_line(lines, try line.gift)
  if gift.is_open() { gift.last_day() } else { none }
}

// Returns the earliest last day of an open line.
pub fn next_deadline(lines: Lines) -> Date? {
  claim every _, line in lines {
    if has_units_left(line) { result is some(date) and is_in_time(line, date) }
  }

  // An earlier date would have the order reviewed again and again, with nothing to do.
  claim if result is some(date) {
    any _, line in lines { has_units_left(line) and line.last_day() == date }
  }

  lines.values().filter(line => line.is_open()).map(line => line.last_day()).min()
}

// ## Helpers

fn gift_line(lines: Lines, number: Int) -> Line { lines.get(number) else no_such_row() }

fn no_such_row() -> never { panic("foreign keys keep each line's gift and product") }

fn replacing(lines: Lines, number: Int, line: Line) -> Lines {
  var changed = copy lines
  changed[number] = line
  changed
}

fn map_lines(lines: Lines, change: pure fn(Int, Line) -> Line uses nothing) -> Lines {
  claim every n, was in lines { result.get(n) == some(change(n, was)) }
  claim every n, _ in result { lines.has(n) }

  var changed = Map<Int, Line>()
  for n, line in lines { changed[n] = change(n, line) }
  changed
}
