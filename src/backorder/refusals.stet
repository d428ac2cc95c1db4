// When an action is refused. Every refusal is made here, before anything changes. If several apply,
// the caller gets the first one that's checked, so the order of these lines is part of the API.
part of backorder

pub type Refusal =
  | no_such_line
  | line_closed
  | consent_ran_out
  | on_hold
  | too_many_units
  | notice_replaced
  | waits_for_gift
  | gift_not_delayed
  | chained_tie
  | nothing_to_send

fn check_action(lines: Lines, number: Int, action: Action, today: Date) {
  claim never panics except [no_such_row]
  claim succeeds == is_allowed(lines, number, action, today)

  line = lines.get(number) else fail Refusal.no_such_line

  // Marking has one refusal of its own, whatever has become of the line.
  if action is not :mark_sent(_) { check_is_in_time(lines, line, today) }
  match action {
    :ship(units) => check_shipment(lines, line, units, today)
    :mark_sent(notice) => if not can_be_sent(line, notice, today) { fail Refusal.nothing_to_send }
    :accept(notice) => if notice != line.notice_count { fail Refusal.notice_replaced }
    :tie(gift) => check_tie(lines, number, gift, today)
    :cancel(_) | :untie => {}
  }
}

// The order is up to date, so an accessory whose gift has run out is already canceled.
fn check_is_in_time(lines: Lines, line: Line, today: Date) {
  if line.is_in_time(today) { return }
  if has_run_out(lines, line, today) { fail Refusal.consent_ran_out }
  fail Refusal.line_closed
}

fn check_shipment(lines: Lines, line: Line, units: Units, today: Date) {
  if line.is_on_hold(today) { fail Refusal.on_hold }
  if line.gift is some(gift) and gift_line(lines, gift).shipped == 0 { fail Refusal.waits_for_gift }
  if units > line.quantity - line.shipped { fail Refusal.too_many_units }
}

// The notice with this number has to be live, and not sent yet.
fn can_be_sent(line: Line, notice: Int, today: Date) -> Bool {
  is_live = notice == line.notice_count and line.proposed_date() is not none
  line.is_in_time(today) and is_live and line.unsent_notices > 0
}

fn check_tie(lines: Lines, number: Int, gift_number: Int, today: Date) {
  gift = lines.get(gift_number) else fail Refusal.no_such_line
  check_is_in_time(lines, gift, today)

  // Ties don't chain, so they can't form a circle in which each line waits for another.
  has_accessories = lines.any((_, line) => line.is_open() and line.gift == some(number))
  if gift_number == number or gift.gift is not none or has_accessories { fail Refusal.chained_tie }
  if gift.notice_count == 0 { fail Refusal.gift_not_delayed }
}
