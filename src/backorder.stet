// The rules for a whole order. Every change to a stored line is worked out here.
import time { Date }
import ./consent { Line, Policy, Reason, Refusal, Units }

// An order's lines, by their numbers.
pub type Lines = Map<Int, Line>

// Returns the lines as they have to be today, when nobody has acted. `expected` has the date of
// each line's product, by the product's id.
pub fn caught_up(lines: Lines, expected: Map<Int, Date>, today: Date, policy: Policy) -> Lines {
  var changed = copy lines
  for number, line in lines {
    changed[number] = if line.has_run_out(today) {
      line.canceled(:consent_ran_out)
    } else {
      line.expecting(expected[line.product_id], today, policy)
    }
  }

  changed
}

// Returns the earliest date that's been accepted for an open line.
pub fn next_deadline(lines: Lines) -> Date? {
  lines.values().filter(line => line.is_open()).map(line => line.accepted_through).min()
}

// Something that a person does to one line.
pub type Action = ship(Units) | cancel(Reason) | accept(notice: Int)

// Returns the lines after an action on the one with this number, or fails with a Refusal.
pub fn after(lines: Lines, number: Int, action: Action, today: Date) -> Lines {
  // Nothing ships after its accepted date.
  claim if succeeds {
    every n, was in lines {
      result.get(n) is some(now)
        and (now.shipped == was.shipped or (was.is_open() and today <= was.accepted_through))
    }
  }

  line = lines.get(number) else fail Refusal.no_such_line
  var changed = copy lines
  changed[number] = match action {
    :ship(units) => line.shipping(units, today)
    :accept(notice) => line.accepting(notice, today)
    :cancel(reason) => if line.is_open() { line.canceled(reason) } else { fail Refusal.line_closed }
  }

  changed
}
