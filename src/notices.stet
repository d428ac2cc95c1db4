// A notice tells a customer of one line's delay. ledger.stet issues them.
import error
import format
import json { Json }
import sql { Row }
import time { Date }
import server/db { Page, Tx }
import server/http { MaybeStaff, SignedIn, Staff }
import server/owned
import server/verbs { Verbs }
import ./access { Reach }
import ./ledger
import ./no_body { NoBody }
import ./views { OrderView }

pub fn add_routes(edit router: http.Router<Text>) {
  router.read("GET /notices", list_notices)
  router.change("PUT /notices/:id/sent", mark_sent)
  router.change("POST /notices/:id/accept", accept)
  router.change("POST /notices/:id/accept-order", accept_order)
}

// The first two are live. A notice is closed if it was never accepted, and no longer can be.
pub type Status = pending | needs_answer | accepted | closed
pub Status is Json
pub Status is Row

pub data Notice is Json, Row {
  id: Int,
  order_id: Int,
  line_number: Int,
  number: Int,
  expected_on: Date,
  needs_yes: Bool,
  issued_on: Date,
  sent_on: Date?,
  status: Status,
  answer_by: Date?,
}

// A statement works out a notice's `status` and `answer_by` from `line`, which is its line if it's
// that line's latest notice, and otherwise null. A notice that has a consent is accepted instead.
pub const status_unless_accepted: Sql = """
  case
    when line.pending_through is not null then 'pending'
    when line.asked_through is not null then 'needs_answer'
    else 'closed'
  end
  """

pub const answer_by: Sql = "case when line.asked_through is not null then {ledger.deadline} end"

fn notices(reach: Reach) -> sql.Rows<Notice> {
  """
    select notice.*,
      case when consent.id is null then {status_unless_accepted} else 'accepted' end as status,
      {answer_by} as answer_by
    from {access.notices(reach)}
    left join {access.consents(reach)}
      on consent.order_id = notice.order_id and consent.line_number = notice.line_number
      and consent.notice_number = notice.number
    left join {access.lines(reach)}
      on line.order_id = notice.order_id and line.number = notice.line_number
      and line.notice_count = notice.number
    """
}

fn find(edit tx: Tx, reach: Reach, id: Int) -> Notice {
  error.found(tx.find<Notice>(notices(reach), id))
}

data Filter is http.Query { order_id: Int? = none }

fn list_notices(user: MaybeStaff<Text>, filter: Filter, paging: owned.Wanted<100>) -> Page<Notice> {
  var rows = notices(access.as_user(user))
  if filter.order_id is some(order_id) { rows = rows.where("order_id = {order_id}") }

  // The shop may read on from its last page, so none may turn up behind that.
  if user.staff is some(staff) {
    rows = rows.where("id <= {access.last_settled_notice(staff)}")
  }

  db.page<Notice>(rows, "id", paging.page())
}

// Staff mark a notice first, and only write to its customer if that succeeds.
fn mark_sent(staff: Staff<Text>, edit tx: Tx, id: Int, _: NoBody) -> Notice {
  reach = access.as_staff(staff)

  // Someone else may be marking it too, so it's read again under its order's lock.
  ledger.lock_order(edit tx, reach, find(edit tx, reach, id).order_id)
  notice = find(edit tx, reach, id)
  if notice.sent_on is not none { return notice }

  ledger.act(edit tx, reach, notice.order_id, notice.line_number, :mark_sent(notice.number))
  find(edit tx, reach, id)
}

// A yes names a notice and not a line, so it can't be taken for a delay that its customer hasn't
// seen. Not even staff can say it for them.
fn accept(caller: SignedIn<Text>, edit tx: Tx, id: Int, _: NoBody) -> OrderView {
  reach = access.as_customer(caller)
  notice = find(edit tx, reach, id)
  ledger.act(edit tx, reach, notice.order_id, notice.line_number, :accept(notice.number))
  views.order(edit tx, reach, notice.order_id)
}

data AcceptedOrder is Json { order: format.Flat<OrderView>, accepted_notices: List<Int> }

fn accept_order(caller: SignedIn<Text>, edit tx: Tx, id: Int, _: NoBody) -> AcceptedOrder {
  reach = access.as_customer(caller)
  order_id = find(edit tx, reach, id).order_id
  accepted_notices = ledger.accept_order(edit tx, reach, order_id, id)
  AcceptedOrder { order: format.Flat(views.order(edit tx, reach, order_id)), accepted_notices }
}
