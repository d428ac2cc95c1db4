// The rules for a whole order, in which an accessory can be tied to a gift. Every change to a
// stored line is worked out here.
import time { Date }
import ./consent { Line, Policy, Reason, Refusal, Units }

// An order's lines, by their numbers.
pub type Lines = Map<Int, Line>

// ## What happens by itself

// Returns the lines as they have to be today, when nobody has acted. `expected` has the date of
// each line's product, by the product's id.
pub fn caught_up(lines: Lines, expected: Map<Int, Date>, today: Date, policy: Policy) -> Lines {
  var changed = copy lines
  for number, line in lines {
    changed[number] = if line.has_run_out(today) {
      line.canceled(:consent_ran_out)
    } else if line.gift is some(gift) and lines[gift].has_run_out(today) {
      line.canceled(:gift_canceled)
    } else {
      line.expecting(expected[line.product_id], today, policy)
    }
  }

  changed
}

// Returns the earliest date that's been accepted for an open line.
pub fn next_deadline(lines: Lines) -> Date? {
  lines.values().filter(line => line.is_open()).map(line => line.accepted_through).min()
}

// ## What people do

pub type Action = ship(Units) | cancel(Reason) | accept(notice: Int) | tie(gift: Int) | untie

// Returns the lines after an action on the one with this number, or fails with a Refusal.
pub fn after(lines: Lines, number: Int, action: Action, today: Date) -> Lines {
  // Nothing ships after its accepted date.
  claim if succeeds {
    every n, was in lines {
      result.get(n) is some(now)
        and (now.shipped == was.shipped or (was.is_open() and today <= was.accepted_through))
    }
  }

  acted_on = line_after(lines, number, action, today)
  var changed = copy lines
  for other, line in lines {
    if line.gift == some(number) { changed[other] = accessory_after(line, acted_on, action) }
  }

  changed[number] = acted_on
  changed
}

fn line_after(lines: Lines, number: Int, action: Action, today: Date) -> Line {
  line = lines.get(number) else fail Refusal.no_such_line
  line.check_is_live(today)
  match action {
    :ship(units) => {
      if line.gift is some(gift) and lines[gift].shipped == 0 { fail Refusal.waits_for_gift }
      line.shipping(units, today)
    }
    :cancel(reason) => line.canceled(reason)
    :accept(notice) => line.accepting(notice, today)
    :tie(gift) =>
      line.tied_to(gift).waiting_through(gift_for(lines, number, gift, today).accepted_through)
    :untie => line.tied_to(none)
  }
}

// Returns the gift that an accessory may be tied to. Ties don't chain, so they can't form a circle
// in which each line waits for another.
fn gift_for(lines: Lines, accessory: Int, number: Int, today: Date) -> Line {
  gift = lines.get(number) else fail Refusal.no_such_line
  gift.check_is_live(today)

  has_accessories = lines.any((_, line) => line.is_open() and line.gift == some(accessory))
  if number == accessory or gift.gift is not none or has_accessories { fail Refusal.chained_tie }

  // It's had its first notice, so from now on only a yes can make its accessories wait longer.
  if gift.notice_count == 0 { fail Refusal.gift_not_delayed }
  gift
}

fn accessory_after(accessory: Line, gift: Line, action: Action) -> Line {
  match action {
    :cancel(_) => accessory.canceled(:gift_canceled)
    :accept(_) => accessory.waiting_through(gift.accepted_through)
    :ship(_) | :tie(_) | :untie => accessory
  }
}
