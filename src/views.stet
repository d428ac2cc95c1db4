// How an order is shown in a reply.
import error
import json { Json }
import sql { Row }
import time { Date }
import server/db { Tx }
import server/row_ids { Id }
import ./access { Orders, Product, Reach }
import ./backorder { Lines }
import ./consent { Basis, Line, Policy, Reason }
import ./ledger
import ./shop

pub data OrderSummary is Json, Row { id: Id<Orders>, reference: Text, customer_id: Int }

pub data OrderView is Json {
  id: Id<Orders>,
  reference: Text,
  customer_id: Int,
  lines: List<LineView>,
}

pub type Status = open | on_hold | shipped | canceled

pub data LineView {
  number: Int,
  product: Product,
  quantity: Int,
  unit_cents: Int,
  status: Status,
  promised_on: Date,
  accepted_through: Date,
  accepted_by: Basis,
  deadline: Date?,
  asked_through: Date?,
  gift: Int?,
  shipped: Int,
  canceled_for: Reason?,
  refunded_cents: Int,
}

pub fn order(edit tx: Tx, reach: Reach, id: Int) -> OrderView {
  summary = error.found(tx.find<OrderSummary>(access.orders(reach), id))
  lines = ledger.lines_of(edit tx, reach, id)
  products = ledger.products_of(edit tx, lines)
  today = shop.today()
  OrderView {
    id: summary.id,
    reference: summary.reference,
    customer_id: summary.customer_id,
    lines: lines.map((_, line) => line_view(lines, line, products[line.product_id], today)),
  }
}

// An accessory can run out with its gift while it's still within its own accepted date.
fn status_of(lines: Lines, line: Line, today: Date) -> Status {
  if line.canceled_for is not none { return :canceled }
  if not line.is_open() { return :shipped }
  if line.is_on_hold(today) or backorder.has_run_out(lines, line, today) { :on_hold } else { :open }
}

fn line_view(lines: Lines, line: Line, product: Product, today: Date) -> LineView {
  LineView {
    number: line.number,
    product,
    quantity: line.quantity,
    unit_cents: line.unit_cents,
    status: status_of(lines, line, today),
    promised_on: line.promised_on,
    accepted_through: line.accepted_through,
    accepted_by: line.accepted_by,
    deadline: backorder.deadline(lines, line),
    asked_through: line.asked_through,
    gift: line.gift,
    shipped: line.shipped,
    canceled_for: line.canceled_for,
    refunded_cents: line.refunded_cents(),
  }
}

// Even if its review is late, my line only shows as open while it's within its accepted date and
// that review would keep it. Any other that isn't yet shipped or canceled shows as on hold.
pub proof fn status_needs_no_review(
  lines: Lines,
  number: Int,
  product: Product,
  expected: Map<Int, Date>,
  today: Date,
  policy: Policy,
) {
  claim if lines.get(number) is some(line)
      and line.is_open()
      and backorder.caught_up(lines, expected, today, policy) returns reviewed
      and line_view(lines, line, product, today) returns shown {
    shown.status
      == if reviewed[number].is_open() and today <= line.accepted_through {
        :open
      } else {
        :on_hold
      }
  }
}
