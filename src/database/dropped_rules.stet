// Rules that no longer hold, each with the one in rules.stet that does its job today. They're only
// here because a step that has run has to stay as it is.
import server/db_rules

// Replaced by consent_follows_latest_notice.
pub const consent_matches_notice = db_rules.on_insert(
  "consent_matches_notice",
  "consent",
  """
    new.notice_number is null or exists (select 1 from notice
      where notice.order_id = new.order_id and notice.line_number = new.line_number
        and notice.number = new.notice_number and notice.expected_on = new.accepted_through
        and notice.needs_yes = (new.accepted_by = 'yes'))
    """,
)

// Replaced by consent_follows_latest_notice.
pub const consent_matches_latest_notice = db_rules.on_insert(
  "consent_matches_latest_notice",
  "consent",
  """
    new.notice_number is null or (
      select notice.number = new.notice_number and notice.expected_on = new.accepted_through
        and notice.needs_yes = (new.accepted_by = 'yes')
      from notice where notice.order_id = new.order_id and notice.line_number = new.line_number
      order by notice.number desc limit 1)
    """,
)

// Replaced by dates_match_consents.
pub const accepted_date_has_consent = db_rules.always(
  "accepted_date_has_consent",
  "line",
  """
    accepted_through = greatest(promised_on, (select max(consent.accepted_through) from consent
      where consent.order_id = line.order_id and consent.line_number = line.number))
    """,
)

// Replaced by accepted_notice_was_live.
pub const yes_answers_open_question = db_rules.on_update(
  "yes_answers_open_question",
  "line",
  """
    new.accepted_by <> 'yes' or new.accepted_through in (old.accepted_through, old.asked_through)
    """,
)

// Replaced by accepted_notice_was_live.
pub const yes_was_asked_for = db_rules.on_update(
  "yes_was_asked_for",
  "line",
  """
    new.accepted_by <> 'yes' or new.accepted_through in (old.accepted_through, old.asked_through)
    or (old.own_by = 'yes' and new.accepted_through = old.own_through)
    """,
)

// Replaced by line_keeps_sale and only_untying_moves_date_back.
pub const line_keeps_terms = db_rules.on_update(
  "line_keeps_terms",
  "line",
  """
    new.product_id = old.product_id and new.quantity = old.quantity
    and new.unit_cents = old.unit_cents and new.promised_on = old.promised_on
    and new.accepted_through >= old.accepted_through and new.shipped >= old.shipped
    """,
)

// Replaced by notice_is_only_marked.
pub const notice_is_final = db_rules.on_update("notice_is_final", "notice", "false")

// Replaced by deadline_follows_gifts_last_day.
pub const deadline_follows_gift = db_rules.on_update(
  "deadline_follows_gift",
  "line",
  """
    (new.gift, new.gift_deadline, new.accepted_through, new.is_open)
      is not distinct from (old.gift, old.gift_deadline, old.accepted_through, old.is_open)
    or not exists (select 1 from line
      where line.order_id = new.order_id and new.number in (line.number, line.gift)
        and line.gift_deadline is distinct from (
          select present.accepted_through from line present
          where present.order_id = line.order_id and present.number = line.gift
            and present.is_open and line.is_open))
    """,
)
