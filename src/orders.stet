// Staff enter each order with the dates that its customer was promised. Customers see their own.
import error
import json { Json }
import time { Date }
import server/db { Page, Tx }
import server/http { Created, MaybeStaff, Staff }
import server/owned
import server/verbs { Verbs }
import ./access
import ./consent { Line, Price, Units }
import ./ledger
import ./shop
import ./views { OrderSummary, OrderView }

pub fn add_routes(edit router: http.Router<Text>) {
  router.change("POST /orders", add_order)
  router.read("GET /orders", list_orders)
  router.query("GET /orders/:id", show_order)
}

type Reference = Text where 1 <= it.char_count() <= 100
type NewLines = List<NewLine> where 1 <= it.size <= 200

data NewLine { product_id: Int, quantity: Units, unit_cents: Price, promised_on: Date }
data NewOrder is Json { customer_id: Int, reference: Reference, lines: NewLines }

fn add_order(staff: Staff<Text>, edit tx: Tx, new: NewOrder) -> Created<OrderView> {
  check_order(edit tx, staff, new)
  reach = access.as_staff(staff)
  id = tx.execute_one<Int>("""
    insert into {access.orders_to_write(reach)} (customer_id, reference)
    values ({new.customer_id}, {new.reference})
    on conflict (reference) do nothing returning id
    """)
    else fail error.conflict("another order has that reference", code: "reference_taken")

  var lines = List<Line>()
  for at, line in new.lines {
    lines.push(Line.new(at + 1, line.product_id, line.quantity, line.unit_cents, line.promised_on))
  }

  ledger.add_lines(edit tx, reach, id, lines)
  Created(views.order(edit tx, reach, id))
}

fn check_order(edit tx: Tx, staff: Staff<Text>, new: NewOrder) {
  // The order's foreign key would only share this lock, and a stream of those keeps out a new
  // token.
  customer = tx.one<Int>("""
    select id from {access.accounts_for_staff(staff)}
    where id = {new.customer_id} and role = 'customer' for no key update
    """)
  error.check(customer is not none, "there's no such customer", code: "unknown_customer")

  // Without the lock, a buyer's update and this order could each miss the other.
  wanted = new.lines.map(line => line.product_id)
  known = access.lock_products(edit tx, wanted)
  error.check(wanted.all(id => known.has(id)), "there's no such product", code: "unknown_product")

  today = shop.today()
  is_ahead = new.lines.all(line => line.promised_on >= today)
  error.check(is_ahead, "promised_on has passed", code: "date_passed")
}

data Search is http.Query { reference: Text? = none }

fn list_orders(
  user: MaybeStaff<Text>,
  search: Search,
  paging: owned.Wanted<100>,
) -> Page<OrderSummary> {
  var rows = access.orders(access.as_user(user))
  if search.reference is some(reference) { rows = rows.where("reference = {reference}") }
  db.page<OrderSummary>(rows, "id", paging.page())
}

fn show_order(user: MaybeStaff<Text>, edit tx: Tx, id: Int) -> OrderView {
  views.order(edit tx, access.as_user(user), id)
}
