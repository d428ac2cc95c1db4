// What staff have to do today. Each list begins with what's most urgent.
import format
import json { Json }
import sql { Row }
import time { Date }
import server/db { Page }
import server/http { Staff }
import server/owned
import server/verbs { Verbs }
import ./access { Lines }
import ./ledger
import ./refunds { Refund }
import ./shop

pub fn add_routes(edit router: http.Router<Text>) {
  router.read("GET /worklists/may-ship", may_ship)
  router.read("GET /worklists/needs-answer", needs_answer)
  router.read("GET /worklists/refund-today", refund_today)
}

type Paging = owned.Wanted<100>

data Filter is http.Query { product_id: Int? = none }

data OpenLine is Json, Row {
  order_id: Int,
  number: Int,
  product_id: Int,
  quantity: Int,
  shipped: Int,
  accepted_through: Date,
  deadline: Date,
  asked_through: Date?,
  gift: Int?,
}

data LineToShip is Json, Row { line: format.Flat<OpenLine>, ship_by: Date }

// A line that needs an answer may ship too, until its accepted date.
fn may_ship(staff: Staff<Text>, filter: Filter, paging: Paging) -> Page<LineToShip> {
  rows = open_lines(staff, filter).where("""
    not exists (select 1 from {access.lines(access.as_staff(staff))} present
      where present.order_id = line.order_id and present.number = line.gift and present.shipped = 0)
    and {ledger.ship_by} >= {shop.today()}
    """)
  items: sql.Rows<LineToShip> =
    "select line.*, {ledger.deadline} as deadline, {ledger.ship_by} as ship_by from {rows}"
  db.page<LineToShip>(items, "ship_by, order_id, number", paging.page())
}

fn needs_answer(staff: Staff<Text>, filter: Filter, paging: Paging) -> Page<OpenLine> {
  rows = live_lines(staff, filter).where("asked_through is not null")
  items: sql.Rows<OpenLine> = "select line.*, {ledger.deadline} as deadline from {rows}"
  db.page<OpenLine>(items, "deadline, order_id, number", paging.page())
}

// A refund is due on the day that it's made, and stays here until it's paid.
fn refund_today(staff: Staff<Text>, paging: Paging) -> Page<Refund> {
  unpaid = access.refunds(access.as_staff(staff)).where("payment_reference is null")
  db.page<Refund>(unpaid, "id", paging.page())
}

// The open lines, apart from those that have run out and haven't been reviewed yet.
fn live_lines(staff: Staff<Text>, filter: Filter) -> sql.Rows<Lines> {
  open_lines(staff, filter).where("{ledger.deadline} >= {shop.today()}")
}

fn open_lines(staff: Staff<Text>, filter: Filter) -> sql.Rows<Lines> {
  var rows = access.lines(access.as_staff(staff)).where("is_open")
  if filter.product_id is some(id) { rows = rows.where("product_id = {id}") }
  rows
}
