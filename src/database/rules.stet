// Every rule that the database checks at a commit today, by subject. Each section begins with the
// main constraints that its tables have too. A rule is a step in database.stet that has run, so it
// can't be edited. To change one, move it to dropped_rules.stet, and add steps that make its
// successor and drop it.
//
// In these, `present` is a line's gift, and database.stet explains the other stored names.
import server/db_rules

// ## What was bought
// A line ships from 0 up to its quantity, and is only canceled while it has units left.

// A line's terms never change, and nothing is unshipped.
pub const line_keeps_sale = db_rules.on_update(
  "line_keeps_sale",
  "line",
  """
    new.product_id = old.product_id and new.quantity = old.quantity
    and new.unit_cents = old.unit_cents and new.promised_on = old.promised_on
    and new.shipped >= old.shipped
    """,
)

// A line that's canceled or fully shipped never changes.
pub const closed_line_is_final = db_rules.on_update("closed_line_is_final", "line", "old.is_open")

// ## Shipments
// No two shipments of a line have the same key.

// No shipment is dated after its line's accepted date.
pub const ships_with_consent = db_rules.on_insert(
  "ships_with_consent",
  "shipment",
  """
    exists (select 1 from line
      where line.order_id = new.order_id and line.number = new.line_number
        and line.accepted_through >= new.shipped_on)
    """,
)

// A line's shipments come to what it has shipped.
pub const shipments_add_up = db_rules.always(
  "shipments_add_up",
  "line",
  """
    shipped = (select coalesce(sum(units), 0) from shipment
      where shipment.order_id = line.order_id and shipment.line_number = line.number)
    """,
)

// The two above could otherwise be met by rewriting a shipment.
pub const shipment_is_final = db_rules.on_update("shipment_is_final", "shipment", "false")

// ## Refunds
// A line has one refund at most.

// A canceled line's refund is for its unshipped units at their price, and any other has none.
pub const refund_is_exact = db_rules.always(
  "refund_is_exact",
  "line",
  """
    (select coalesce(sum(units), 0) from refund
      where refund.order_id = line.order_id and refund.line_number = line.number
        and refund.cents = refund.units * line.unit_cents)
    = case when canceled_for is null then 0 else quantity - shipped end
    """,
)

// A refund has the reason that its line was canceled for.
pub const refund_follows_cancel = db_rules.on_insert(
  "refund_follows_cancel",
  "refund",
  """
    exists (select 1 from line
      where line.order_id = new.order_id and line.number = new.line_number
        and line.canceled_for = new.reason)
    """,
)

// A refund never changes once it's paid.
pub const paid_refund_is_final =
  db_rules.on_update("paid_refund_is_final", "refund", "old.payment_reference is null")

// ## Notices
// A line's live notice is for a date after its accepted one, and is only pending while none of its
// notices has been sent. Its time to answer ends at most 7 days after its accepted date.

// A notice only changes by being marked as sent, once.
pub const notice_is_only_marked = db_rules.on_update(
  "notice_is_only_marked",
  "notice",
  """
    old.sent_on is null
    and (new.id, new.order_id, new.line_number, new.number)
      = (old.id, old.order_id, old.line_number, old.number)
    and (new.expected_on, new.needs_yes, new.issued_on)
      = (old.expected_on, old.needs_yes, old.issued_on)
    """,
)

// Nor does that change its batch.
pub const notice_keeps_its_batch = db_rules.on_update(
  "notice_keeps_its_batch",
  "notice",
  "new.issued_with is not distinct from old.issued_with",
)

// A line's time to answer never moves back.
pub const time_to_answer_is_kept = db_rules.on_update(
  "time_to_answer_is_kept",
  "line",
  "old.held_through is null or new.held_through >= old.held_through",
)

// ## Accepted dates
// A consent names a notice unless it's for a tie or an untying, and a notice has one at most. An
// open line keeps its own date apart exactly while its accepted date is from a tie.

// A line's accepted date is in its latest consent, or else is the promised one. An open line's own
// date is the latest that was promised, or accepted from one of its notices.
pub const dates_match_consents = db_rules.always(
  "dates_match_consents",
  "line",
  """
    accepted_through = coalesce((select consent.accepted_through from consent
      where consent.order_id = line.order_id and consent.line_number = line.number
      order by consent.id desc limit 1), promised_on)
    and (not is_open or coalesce(own_through, accepted_through) = greatest(promised_on, (
      select max(consent.accepted_through) from consent
      where consent.order_id = line.order_id and consent.line_number = line.number
        and consent.notice_number is not null)))
    """,
)

// A yes or silence is to the date in the line's latest notice, and silence only counts for one that
// needs no yes.
pub const consent_follows_latest_notice = db_rules.on_insert(
  "consent_follows_latest_notice",
  "consent",
  """
    new.notice_number is null or (
      select notice.number = new.notice_number and notice.expected_on = new.accepted_through
        and (new.accepted_by = 'yes' or not notice.needs_yes)
      from notice where notice.order_id = new.order_id and notice.line_number = new.line_number
      order by notice.number desc limit 1)
    """,
)

// Silence only accepts the first of a line's notices to be sent.
pub const silence_follows_first_sending = db_rules.on_insert(
  "silence_follows_first_sending",
  "consent",
  """
    new.notice_number is null or new.accepted_by = 'yes' or new.notice_number = (
      select min(notice.number) from notice
      where notice.order_id = new.order_id and notice.line_number = new.line_number
        and notice.sent_on is not null)
    """,
)

// A line only gets a date by a yes or silence if that's in its live notice, or is its own again.
pub const accepted_notice_was_live = db_rules.on_update(
  "accepted_notice_was_live",
  "line",
  """
    new.accepted_by not in ('yes', 'silence')
    or new.accepted_through in (old.accepted_through, old.asked_through, old.pending_through)
    or (old.own_by = new.accepted_by and new.accepted_through = old.own_through)
    """,
)

// The rules above could otherwise be met by rewriting a consent.
pub const consent_is_final = db_rules.on_update("consent_is_final", "consent", "false")

// ## Ties
// A line's gift is another line of the same order.

// A tie's consent is for its gift's accepted date. A gift isn't an accessory, so its own date can't
// rest on this one.
pub const tie_follows_gift = db_rules.on_insert(
  "tie_follows_gift",
  "consent",
  """
    new.accepted_by <> 'tie' or exists (select 1 from line
      join line present on present.order_id = line.order_id and present.number = line.gift
      where line.order_id = new.order_id and line.number = new.line_number
        and present.gift is null and present.accepted_through = new.accepted_through)
    """,
)

// An accepted date only moves back when its tie ends or moves, and never past the line's own date
// or a shipment.
pub const only_untying_moves_date_back = db_rules.on_update(
  "only_untying_moves_date_back",
  "line",
  """
    new.accepted_through >= old.accepted_through or (
      old.gift is not null and new.gift is distinct from old.gift
      and new.accepted_through >= old.own_through
      and not exists (select 1 from shipment
        where shipment.order_id = new.order_id and shipment.line_number = new.number
          and shipment.shipped_on > new.accepted_through))
    """,
)

// A record of untying has an earlier date than the consent before it.
pub const untying_only_shortens = db_rules.on_insert(
  "untying_only_shortens",
  "consent",
  """
    new.accepted_by <> 'untie' or new.accepted_through < (
      select earlier.accepted_through from consent earlier
      where earlier.order_id = new.order_id and earlier.line_number = new.line_number
        and earlier.id < new.id
      order by earlier.id desc limit 1)
    """,
)

// No accessory stays open once its gift is canceled.
pub const accessory_goes_with_gift = db_rules.always(
  "accessory_goes_with_gift",
  "line",
  """
    not is_open or not exists (select 1 from line present
      where present.order_id = line.order_id and present.number = line.gift
        and present.canceled_for is not null)
    """,
)

// An open accessory has a copy of its open gift's last day. A line is added with no gift, so this
// can leave out inserts, which `always` would slow down.
pub const deadline_follows_gifts_last_day = db_rules.on_update(
  "deadline_follows_gifts_last_day",
  "line",
  """
    (new.gift, new.gift_deadline, new.accepted_through, new.held_through, new.is_open)
      is not distinct from
      (old.gift, old.gift_deadline, old.accepted_through, old.held_through, old.is_open)
    or not exists (select 1 from line
      where line.order_id = new.order_id and new.number in (line.number, line.gift)
        and line.gift_deadline is distinct from (
          select greatest(present.accepted_through, present.held_through) from line present
          where present.order_id = line.order_id and present.number = line.gift
            and present.is_open and line.is_open))
    """,
)
