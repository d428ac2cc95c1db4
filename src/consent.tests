const policy = Policy { short_delay_days: 30 }

// Days are counted from the one that was promised.
fn day(n: Int) -> Date {
  Date { year: 2027, month: 12, day: 10 }.plus_days(n) else panic("that's within the calendar")
}

fn promised() -> Line {
  Line.new(1, product_id: 1, quantity: 3, unit_cents: 250, day(0))
}

fn Line.slips_to(self, n: Int) -> Line { @expecting(day(n), today: day(0), policy) }

fn Line.sent(self) -> Line { @sending(today: day(0)) }

test "silence accepts a first delay of up to 30 days, once its notice is sent" {
  days = each(1, 30)
  pending = promised().slips_to(days)
  expect pending.accepted_through == day(0) and pending.pending_through == some(day(days))

  line = pending.sent()
  expect line.accepted_through == day(days) and line.accepted_by == :silence
  expect line.notice_count == 1 and line.asked_through is none
}

test "a longer delay needs a yes" {
  days = each(31, 2_000_000)
  line = promised().slips_to(days).sent()
  expect line.accepted_through == day(0) and line.asked_through == some(day(days))
  expect line.accepting().accepted_through == day(days)
}

test "a second delay needs a yes, however short both are" {
  line = promised().slips_to(1).sent().slips_to(2)
  expect line.accepted_through == day(1) and line.asked_through == some(day(2))
}

test "a long delay that's shortened still needs a yes, if it was sent or accepted" {
  line = promised().slips_to(40).sent().slips_to(5)
  expect line.accepted_through == day(0) and line.asked_through == some(day(5))
  expect line.slips_to(6).asked_through == some(day(6))
  expect promised().slips_to(4).accepting().slips_to(5).asked_through == some(day(5))
  expect promised().slips_to(each(20, 40)).slips_to(5).pending_through == some(day(5))
}

test "whether a delay is short and first is judged when its notice is issued" {
  tied = promised().slips_to(20).tied_to(2).waiting_through(day(10))
  expect tied.expecting(day(20), day(0), Policy { short_delay_days: 0 }) == tied
  expect tied.sent().accepted_through == day(20) and tied.sent().accepted_by == :silence
  expect tied.slips_to(21).asked_through == some(day(21))
}

test "a date that's already accepted or asked about makes no notice" {
  expect promised().slips_to(each(-3, 0)) == promised()
  days = each(20, 40)
  expect promised().slips_to(days).slips_to(days).notice_count == 1
  expect promised().slips_to(20).sent().slips_to(5).slips_to(20).notice_count == 1
}

test "a yes to a delay that's been called off accepts nothing" {
  expect promised().slips_to(each(20, 40)).slips_to(0).accepting().accepted_through == day(0)
}

test "after the accepted day, a notice doesn't help" {
  expect promised().expecting(day(2), today: day(1), policy) == promised()
}

test "canceling refunds the units that haven't shipped" {
  line = promised().shipping(1)
  expect line.refunded_cents() == 0

  canceled = line.canceled(:customer_asked)
  expect canceled.refunded_units() == 2 and canceled.refunded_cents() == 500
  expect promised().shipping(3).canceled(:customer_asked).refunded_cents() == 0
}

test "untying in the calendar's last week keeps the date" {
  last_day = Date { year: 9999, month: 12, day: 31 }
  line = promised().tied_to(2).waiting_through(last_day)
  expect line.untied(Date { ..last_day, day: each(24, 25, 31) }).accepted_through == last_day
}

test "a notice that's sent in the calendar's last week gives time until its own date" {
  last_day = Date { year: 9999, month: 12, day: 31 }
  today = Date { ..last_day, day: each(24, 25, 30) }
  line = Line.new(1, 1, 3, 250, today).expecting(last_day, today, Policy { short_delay_days: 0 })
  expect line.sending(today).last_day() == last_day
}
