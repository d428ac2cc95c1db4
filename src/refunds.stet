// Canceling a line makes a refund due. Staff pay that through the shop's till, and record it here.
import error
import json { Json }
import sql { Row }
import time { Date }
import server/db { Page, Tx }
import server/http { MaybeStaff, Staff }
import server/owned
import server/row_ids { Id }
import server/verbs { Verbs }
import ./access { Refunds }
import ./consent { Reason }
import ./ledger
import ./no_body { NoBody }
import ./views { OrderView }

pub fn add_routes(edit router: http.Router<Text>) {
  router.change("POST /orders/:id/lines/:number/cancel", cancel)
  router.read("GET /refunds", list_refunds)
  router.change("PUT /refunds/:id/payment", record_payment)
}

fn cancel(user: MaybeStaff<Text>, edit tx: Tx, id: Int, number: Int, _: NoBody) -> OrderView {
  reach = access.as_user(user)
  reason: Reason = if user.staff is none { :customer_asked } else { :shop_canceled }
  ledger.act(edit tx, reach, id, number, :cancel(reason))
  views.order(edit tx, reach, id)
}

pub data Refund is Json, Row {
  id: Id<Refunds>,
  order_id: Int,
  line_number: Int,
  units: Int,
  cents: Int,
  reason: Reason,
  due_on: Date,
  payment_reference: Text?,
}

data Filter is http.Query { order_id: Int? = none }

fn list_refunds(user: MaybeStaff<Text>, filter: Filter, paging: owned.Wanted<100>) -> Page<Refund> {
  var rows = access.refunds(access.as_user(user))
  if filter.order_id is some(order_id) { rows = rows.where("order_id = {order_id}") }
  db.page<Refund>(rows, "id", paging.page())
}

type PaymentReference = Text where 1 <= it.char_count() <= 100
data Payment is Json { reference: PaymentReference }

// The same reference may be sent again. Another is refused, since it would be a second payment.
fn record_payment(staff: Staff<Text>, edit tx: Tx, id: Int, payment: Payment) -> Refund {
  refunds = access.refunds_for_staff(staff)
  refund = error.found(tx.find_for_update<Refund>(refunds, id))
  if refund.payment_reference is some(earlier) and earlier != payment.reference {
    fail error.conflict("that refund has been paid", code: "already_paid")
  }

  paid = Refund { ..refund, payment_reference: payment.reference }
  tx.save(refunds, refund, paid)
  paid
}
