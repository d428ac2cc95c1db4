// What staff have to do today. Each list begins with what's most urgent.
import format
import json { Json }
import sql { Row }
import time { Date }
import server/db { Page }
import server/http { Staff }
import server/owned
import server/verbs { Verbs }
import ./access { Lines }
import ./ledger
import ./notices { Notice }
import ./refunds { Refund }
import ./shop

pub fn add_routes(edit router: http.Router<Text>) {
  router.read("GET /worklists/to-send", to_send)
  router.read("GET /worklists/may-ship", may_ship)
  router.read("GET /worklists/needs-answer", needs_answer)
  router.read("GET /worklists/refund-today", refund_today)
}

type Paging = owned.Wanted<100>

data Filter is http.Query { product_id: Int? = none }

data NoticeToSend is Json, Row {
  notice: format.Flat<Notice>,
  customer_id: Int,
  customer_name: Text,
  reference: Text,
  sku: Text,
  units: Int,
  deadline: Date,
}

// Only a line's latest notice can be live. The sort's columns all come from the line, so that one
// index has them. Each `limit` keeps its lookup apart, since planning one join of all the tables
// takes ten times as long as reading a page.
fn to_send(staff: Staff<Text>, filter: Filter, paging: Paging) -> Page<NoticeToSend> {
  reach = access.as_staff(staff)
  unsent = lines_in_time(staff, filter)
    .where("unsent_notices > 0 and coalesce(asked_through, pending_through) is not null")
  items: sql.Rows<NoticeToSend> = """
    select notice.id, line.order_id, line.number as line_number, notice.number, notice.expected_on,
      notice.needs_yes, notice.issued_on, notice.sent_on,
      {notices.status_unless_accepted} as status, {notices.answer_by} as answer_by,
      sale.customer_id, sale.name as customer_name, sale.reference, item.sku,
      line.quantity - line.shipped as units, {ledger.deadline} as deadline
    from {unsent},
      lateral (select * from {access.notices(reach)}
        where notice.order_id = line.order_id and notice.line_number = line.number
          and notice.number = line.notice_count limit 1) notice,
      lateral (select orders.customer_id, orders.reference, account.name from {access.orders(reach)}
        join {access.accounts_for_staff(staff)} on account.id = orders.customer_id
        where orders.id = line.order_id limit 1) sale,
      lateral (select sku from {access.products()} where product.id = line.product_id limit 1) item
    """
  db.page<NoticeToSend>(items, "deadline, order_id, line_number", paging.page())
}

data OpenLine is Json, Row {
  order_id: Int,
  number: Int,
  product_id: Int,
  quantity: Int,
  shipped: Int,
  accepted_through: Date,
  deadline: Date,
  asked_through: Date?,
  gift: Int?,
}

data LineToShip is Json, Row { line: format.Flat<OpenLine>, ship_by: Date }

// A line that needs an answer may ship too, until its accepted date.
fn may_ship(staff: Staff<Text>, filter: Filter, paging: Paging) -> Page<LineToShip> {
  rows = open_lines(staff, filter).where("""
    not exists (select 1 from {access.lines(access.as_staff(staff))} present
      where present.order_id = line.order_id and present.number = line.gift and present.shipped = 0)
    and {ledger.ship_by} >= {shop.today()}
    """)
  items: sql.Rows<LineToShip> =
    "select line.*, {ledger.deadline} as deadline, {ledger.ship_by} as ship_by from {rows}"
  db.page<LineToShip>(items, "ship_by, order_id, number", paging.page())
}

fn needs_answer(staff: Staff<Text>, filter: Filter, paging: Paging) -> Page<OpenLine> {
  rows = lines_in_time(staff, filter).where("asked_through is not null")
  items: sql.Rows<OpenLine> = "select line.*, {ledger.deadline} as deadline from {rows}"
  db.page<OpenLine>(items, "deadline, order_id, number", paging.page())
}

// A refund is due on the day that it's made, and stays here until it's paid.
fn refund_today(staff: Staff<Text>, paging: Paging) -> Page<Refund> {
  unpaid = access.refunds(access.as_staff(staff)).where("payment_reference is null")
  db.page<Refund>(unpaid, "id", paging.page())
}

// The open lines, apart from those that have run out and haven't been reviewed yet.
fn lines_in_time(staff: Staff<Text>, filter: Filter) -> sql.Rows<Lines> {
  open_lines(staff, filter).where("{ledger.deadline} >= {shop.today()}")
}

fn open_lines(staff: Staff<Text>, filter: Filter) -> sql.Rows<Lines> {
  var rows = access.lines(access.as_staff(staff)).where("is_open")
  if filter.product_id is some(id) { rows = rows.where("product_id = {id}") }
  rows
}
