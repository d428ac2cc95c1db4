// The steps that make the tables, in the order that they were written. For what the database checks
// today, read database/rules.stet instead.
//
// A step that has run can't change, so some stored names are older than the words used elsewhere:
// - `line.held_through` is the end of a line's time to answer, which is Line's `answer_through`.
//   The indexes and statistics with "held" in their names are on the deadline, which counts that
//   time.
// - `open_by_deadline` and `line_deadlines` are on what's now a line's `ship_by`.
// - `line.gift_deadline` is its gift's last day.
// - `notice.issued_with` is a notice's batch. It's the id of the batch's first notice, and is null
//   in that one.
// - `consent` also has a row for each untying that moved a date back.
import server/db
import server/db_rules
import server/idempotency_sql
import server/jobs_sql
import ./database/dropped_rules
import ./database/rules

pub type Migrations {}

// At startup the server runs any of these that it hasn't run before. To change a table, add a step
// at the end, and never edit one that has run.
pub Migrations is db.Schema {
  steps = account_steps + order_steps + untying_steps + marking_steps
}

// The steps that older versions had run, for upgrade.tests to start from.
pub const before_orders = account_steps
pub const before_untying = account_steps + order_steps
pub const before_marking = account_steps + order_steps + untying_steps

// The library's tables, and the accounts.
const account_steps: List<db.Step> = [
  db.app_id("43047b91ed03231a"),
  idempotency_sql.create_table,
  jobs_sql.create_calls_table,
  db.step(
    "create_account",
    """
      create table account (
        id bigserial primary key,
        name text not null,
        role text not null check (role in ('customer', 'buyer', 'staff')),
        token_hash bytea unique);
      insert into account (name, role) values ('admin', 'staff')
      """,
  ),
]

// Products, orders, and all that belongs to an order.
const order_steps: List<db.Step> = [
  db.step(
    "create_product",
    """
      create table product (
        id bigserial primary key,
        sku text not null unique,
        expected_on date not null)
      """,
  ),
  db.step(
    "create_orders",
    """
      create table orders (
        id bigserial primary key,
        customer_id bigint not null references account,
        reference text not null unique);
      create index on orders (customer_id, id);
      create table line (
        order_id bigint not null references orders,
        number bigint not null,
        product_id bigint not null references product,
        quantity bigint not null,
        unit_cents bigint not null,
        promised_on date not null,
        accepted_through date not null,
        accepted_by text not null,
        notice_count bigint not null,
        asked_through date check (asked_through > accepted_through),
        shipped bigint not null check (shipped between 0 and quantity),
        canceled_for text check (canceled_for is null or shipped < quantity),
        is_open boolean not null
          generated always as (canceled_for is null and shipped < quantity) stored,
        primary key (order_id, number))
      """,
  ),
  db.step(
    "create_shipment",
    """
      create table shipment (
        id bigserial primary key,
        order_id bigint not null references orders,
        line_number bigint not null,
        units bigint not null check (units > 0),
        shipped_on date not null,
        foreign key (order_id, line_number) references line);
      create index on shipment (order_id, line_number)
      """,
  ),
  rules.ships_with_consent,
  rules.shipments_add_up,
  rules.closed_line_is_final,
  db.step(
    "create_refund",
    """
      create table refund (
        id bigserial primary key,
        order_id bigint not null references orders,
        line_number bigint not null,
        units bigint not null check (units > 0),
        cents bigint not null check (cents >= 0),
        reason text not null,
        due_on date not null,
        payment_reference text,
        constraint refunded_once unique (order_id, line_number),
        foreign key (order_id, line_number) references line)
      """,
  ),
  rules.refund_is_exact,
  rules.refund_follows_cancel,
  rules.paid_refund_is_final,
  db.step(
    "add_review_time",
    """
      alter table orders add column review_at timestamptz default now();
      create index on orders (review_at, id) where review_at is not null
      """,
  ),
  db.step(
    "create_notice",
    """
      create index on line (product_id) where is_open;
      create table notice (
        id bigserial primary key,
        order_id bigint not null references orders,
        line_number bigint not null,
        number bigint not null,
        expected_on date not null,
        needs_yes boolean not null check (needs_yes or number = 1),
        issued_on date not null,
        unique (order_id, line_number, number),
        foreign key (order_id, line_number) references line);
      create table consent (
        id bigserial primary key,
        order_id bigint not null references orders,
        line_number bigint not null,
        accepted_through date not null,
        accepted_by text not null,
        notice_number bigint,
        given_at timestamptz not null default now(),
        unique (order_id, line_number, notice_number),
        foreign key (order_id, line_number) references line)
      """,
  ),
  dropped_rules.accepted_date_has_consent,
  dropped_rules.consent_matches_notice,
  db.step(
    "add_gift",
    """
      alter table line
        add column gift bigint check (gift <> number),
        add foreign key (order_id, gift) references line;
      alter table consent add check ((accepted_by = 'tie') = (notice_number is null))
      """,
  ),
  rules.accessory_goes_with_gift,
  db.step(
    "index_worklists",
    """
      create index on line (accepted_through, order_id, number) where is_open;
      create index on line (accepted_through, order_id, number) where asked_through is not null;
      create index on refund (id) where payment_reference is null
      """,
  ),
  dropped_rules.consent_matches_latest_notice,
  db_rules.drop("consent_matches_notice"),
  dropped_rules.yes_answers_open_question,
  rules.tie_follows_gift,
  dropped_rules.line_keeps_terms,
  dropped_rules.notice_is_final,
  rules.consent_is_final,
  rules.shipment_is_final,
  // Earlier shipments have no key. It's hashed because a long one wouldn't fit in the index.
  db.step("add_shipment_key", "alter table shipment add column key_hash bytea"),
  db.step(
    "index_shipment_key",
    """
      create unique index concurrently if not exists shipped_once
        on shipment (order_id, line_number, key_hash)
      """,
  ),
  // A stored token would outlast a change to ADMIN_TOKEN.
  db.step(
    "admin_has_no_stored_token",
    """
      update account set token_hash = null where id = 1;
      alter table account add check (id <> 1 or token_hash is null)
      """,
  ),
]

// Untying takes back the wait, and an accessory shows its gift's deadline.
const untying_steps: List<db.Step> = [
  // Lines that closed before this step are final, so they go without. An older build wouldn't
  // keep these columns.
  db.step(
    "add_own_date",
    """
      alter table line
        add column own_through date,
        add column own_by text,
        add constraint tie_keeps_own_date check (
          not is_open or case
            when accepted_by = 'tie' then (own_through < accepted_through and own_by <> 'tie') is true
            else own_through is null and own_by is null
          end) not valid;
      update line set (own_through, own_by) = (
        select through, basis from (
          select consent.accepted_through, consent.accepted_by from consent
          where consent.order_id = line.order_id and consent.line_number = line.number
            and consent.notice_number is not null
          union all select line.promised_on, 'promise') own (through, basis)
        order by through desc limit 1)
      where is_open and accepted_by = 'tie'
      """,
  ).block_rollback(),
  db.step("validate_own_date", "alter table line validate constraint tie_keeps_own_date"),
  // When untying moves a date back, that's added to the line's consents, and the others are kept.
  db.step(
    "record_untying",
    """
      alter table consent
        drop constraint consent_check,
        add constraint consent_check
          check ((accepted_by in ('tie', 'untie')) = (notice_number is null))
      """,
  ),
  rules.untying_only_shortens,
  rules.dates_match_consents,
  db_rules.drop("accepted_date_has_consent"),
  dropped_rules.yes_was_asked_for,
  db_rules.drop("yes_answers_open_question"),
  rules.only_untying_moves_date_back,
  rules.line_keeps_sale,
  db_rules.drop("line_keeps_terms"),
  db.step(
    "add_gift_deadline",
    """
      alter table line add column gift_deadline date;
      update line set gift_deadline = present.accepted_through from line present
      where present.order_id = line.order_id and present.number = line.gift
        and present.is_open and line.is_open
      """,
  ).block_rollback(),
  dropped_rules.deadline_follows_gift,
  db.step(
    "index_open_by_deadline",
    """
      create index concurrently if not exists open_by_deadline
        on line (least(accepted_through, gift_deadline), order_id, number) where is_open
      """,
  ),
  db.step(
    "index_asked_by_deadline",
    """
      create index concurrently if not exists asked_by_deadline
        on line (least(accepted_through, gift_deadline), order_id, number)
        where asked_through is not null
      """,
  ),
  db.step(
    "drop_open_by_accepted_date",
    "drop index concurrently if exists line_accepted_through_order_id_number_idx",
  ),
  db.step(
    "drop_asked_by_accepted_date",
    "drop index concurrently if exists line_accepted_through_order_id_number_idx1",
  ),
  // The planner doesn't learn how the deadlines are spread from a partial index.
  db.step(
    "analyze_deadlines",
    """
      create statistics line_deadlines on (least(accepted_through, gift_deadline)) from line;
      analyze line
      """,
  ),
]

// Staff mark notices as sent, which gives time to answer, and notices come in batches.
const marking_steps: List<db.Step> = [
  // Earlier notices count as sent. An older build wouldn't count the ones that it issues.
  db.step(
    "add_unsent_notices",
    """
      alter table line
        add column unsent_notices bigint not null default 0
          check (unsent_notices between 0 and notice_count)
      """,
  ).block_rollback(),
  db_rules.drop("notice_is_final"),
  db.step(
    "add_sent_on",
    """
      alter table notice add column sent_on date;
      update notice set sent_on = issued_on
      """,
  ),
  rules.notice_is_only_marked,
  // A short first delay may follow notices that were never sent. An older build would take a
  // pending notice for a closed one.
  db.step(
    "add_pending_through",
    """
      alter table line add column pending_through date,
        add constraint pending_is_first_to_send check (
          pending_through is null or (pending_through > accepted_through
            and asked_through is null and unsent_notices = notice_count))
      """,
  ).block_rollback(),
  db.step("allow_later_first_delay", "alter table notice drop constraint notice_check"),
  rules.consent_follows_latest_notice,
  rules.silence_follows_first_sending,
  db_rules.drop("consent_matches_latest_notice"),
  rules.accepted_notice_was_live,
  db_rules.drop("yes_was_asked_for"),
  // An older build would cancel a line that's on hold.
  db.step(
    "add_held_through",
    "alter table line add column held_through date check (held_through <= accepted_through + 7)",
  ).block_rollback(),
  rules.time_to_answer_is_kept,
  rules.deadline_follows_gifts_last_day,
  db_rules.drop("deadline_follows_gift"),
  // open_by_deadline and its statistics stay, since their expression is now a line's ship_by.
  db.step(
    "index_asked_by_held_deadline",
    """
      create index concurrently if not exists asked_by_held_deadline
        on line (least(greatest(accepted_through, held_through), gift_deadline), order_id, number)
        where asked_through is not null
      """,
  ),
  db.step("drop_asked_by_deadline", "drop index concurrently if exists asked_by_deadline"),
  db.step(
    "analyze_held_deadlines",
    """
      create statistics line_held_deadlines
        on (least(greatest(accepted_through, held_through), gift_deadline)) from line;
      analyze line
      """,
  ),
  db.step(
    "index_unsent_by_deadline",
    """
      create index concurrently if not exists unsent_by_deadline
        on line (least(greatest(accepted_through, held_through), gift_deadline), order_id, number)
        where unsent_notices > 0 and coalesce(asked_through, pending_through) is not null
      """,
  ),
  db.step("add_issued_with", "alter table notice add column issued_with bigint"),
  rules.notice_keeps_its_batch,
]
