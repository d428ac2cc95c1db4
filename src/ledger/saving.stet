// Saves what one step has changed in an order, along with a record of each thing that happened.
part of ledger

// A line is saved with its gift's last day, so that an index can sort the lines by their deadlines.
data SavedLine { line: Line, gift_deadline: Date? }
SavedLine is Row { keyed_by = ["number"] }

fn as_saved(lines: Lines, line: Line) -> SavedLine {
  SavedLine { line, gift_deadline: backorder.gift_deadline(lines, line) }
}

// A shipment's record is left to `ship`, which has its key.
fn save(edit tx: Tx, reach: Reach, order_id: Int, before: Lines, after: Lines, today: Date) {
  for number, now in after {
    was = before[number]
    (old_row, new_row) = (as_saved(before, was), as_saved(after, now))
    if new_row == old_row { continue }
    tx.save(access.lines_to_write(reach, order_id), old_row, new_row)

    if now.unsent_notices < was.unsent_notices { record_mark(edit tx, reach, order_id, now, today) }
    if now.accepted_through > was.accepted_through { record_consent(edit tx, reach, order_id, now) }
    if now.accepted_through < was.accepted_through { record_untying(edit tx, reach, order_id, now) }
    if was.canceled_for is none and now.canceled_for is some(reason) {
      record_refund(edit tx, reach, order_id, now, reason, today)
    }
  }

  issue_notices(edit tx, reach, order_id, before, after, today)
}

// The notices that one step issues for an order are a batch, which goes by its first notice's id.
// That's stored in `issued_with`, except in the first, whose id isn't known until it's added.
fn issue_notices(
  edit tx: Tx,
  reach: Reach,
  order_id: Int,
  before: Lines,
  after: Lines,
  today: Date,
) {
  var batch: Int? = none
  for number, line in after {
    if line.notice_count == before[number].notice_count { continue }
    notices = access.notices_to_write(edit tx, reach, order_id)
    id = tx.execute_one<Int>("""
      insert into {notices} (line_number, number, expected_on, needs_yes, issued_on, issued_with)
      values ({number}, {line.notice_count}, {line.proposed_date()},
        {line.asked_through is not none}, {today}, {batch})
      returning id
      """)
    batch = batch else id
  }
}

fn record_mark(edit tx: Tx, reach: Reach, order_id: Int, line: Line, today: Date) {
  notices = access.notices_to_write(edit tx, reach, order_id)
  tx.must_change("""
    update {notices} set sent_on = {today}
    where line_number = {line.number} and number = {line.notice_count}
    """)
}

fn record_consent(edit tx: Tx, reach: Reach, order_id: Int, line: Line) {
  notice_number = if line.accepted_by is :tie { none } else { some(line.notice_count) }
  tx.execute("""
    insert into {access.consents_to_write(reach, order_id)}
      (line_number, accepted_through, accepted_by, notice_number)
    values ({line.number}, {line.accepted_through}, {line.accepted_by}, {notice_number})
    """)
}

// It goes among the line's consents, since the latest of those has to match its accepted date.
fn record_untying(edit tx: Tx, reach: Reach, order_id: Int, line: Line) {
  tx.execute("""
    insert into {access.consents_to_write(reach, order_id)}
      (line_number, accepted_through, accepted_by)
    values ({line.number}, {line.accepted_through}, 'untie')
    """)
}

fn record_refund(
  edit tx: Tx,
  reach: Reach,
  order_id: Int,
  line: Line,
  reason: Reason,
  today: Date,
) {
  tx.execute("""
    insert into {access.refunds_to_write(reach, order_id)}
      (line_number, units, cents, reason, due_on)
    values ({line.number}, {line.refunded_units()}, {line.refunded_cents()}, {reason}, {today})
    """)
}
