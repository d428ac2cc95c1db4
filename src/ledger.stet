// Loads and saves an order's lines. No other module writes them.
import error
import sql { Row }
import time { Date }
import server/db { Tx }
import ./access { Product, Reach }
import ./backorder { Action, Issued, Lines, Refusal }
import ./consent { Line, Reason, Units }
import ./shop

part ledger/saving, ledger/shipping

// An open line's deadline, and the earlier of that and its accepted date, for a statement. The
// worklists' indexes have the same expressions. `held_through` is Line's `answer_through`.
pub const deadline: Sql =
  "least(greatest(line.accepted_through, line.held_through), line.gift_deadline)"

pub const ship_by: Sql = "least(line.accepted_through, line.gift_deadline)"

pub fn lines_of(edit tx: Tx, reach: Reach, order_id: Int) -> Lines {
  lines =
    tx.all<Line>("select * from {access.lines(reach)} where order_id = {order_id} order by number")
  Map.of(lines, line => (line.number, line))
}

pub fn products_of(edit tx: Tx, lines: Lines) -> Map<Int, Product> {
  ids = lines.map((_, line) => line.product_id)
  products = tx.all<Product>("select * from {access.products()} where id = any({ids})")
  Map.of(products, product => (product.id.value, product))
}

pub fn add_lines(edit tx: Tx, reach: Reach, order_id: Int, lines: [Line]) {
  _ = tx.insert_all(access.lines_to_write(reach, order_id), lines)
  review(edit tx, reach, order_id)
}

// Brings an order up to date.
pub fn review(edit tx: Tx, reach: Reach, order_id: Int) {
  claim if succeeds { lock_and_catch_up(_, _, order_id) returned _ }

  order = lock_and_catch_up(edit tx, reach, order_id)
  set_next_review(edit tx, reach, order_id, order.lines)
}

// Takes an action on one line. Fails with 404 if the order is out of reach, and 409 if it's
// refused.
pub fn act(edit tx: Tx, reach: Reach, order_id: Int, number: Int, action: Action) {
  // A shipment has to have a key, so it goes through `ship`.
  proved require action is not :ship(_)

  // Only a customer gives consent, and only on their own orders.
  proved require if action is :accept(_) | :tie(_) | :untie { reach.is_one_customer() }

  // Only the shop says that a notice was sent.
  proved require if action is :mark_sent(_) { not reach.is_one_customer() }

  // The action is judged on the order as it has to be today, so a late review lets nothing through.
  claim before judge_and_save(_, _, order, n, asked) {
    n == number and asked == action and any lock_and_catch_up(_, _, id) returned current {
      id == order_id and identical(order, current)
    }
  }

  claim if succeeds { judge_and_save returned _ }

  order = lock_and_catch_up(edit tx, reach, order_id)
  judge_and_save(edit tx, reach, order, number, action)
}

fn judge_and_save(edit tx: Tx, reach: Reach, order: LockedOrder, number: Int, action: Action) {
  claim before backorder.after(judged, n, asked, day) {
    n == number and asked == action and identical(judged, order.lines) and day == order.today
  }

  // What the rules gave is what's saved.
  claim if succeeds {
    any backorder.after(judged, _, _, day) returned changed {
      any save(_, _, id, was, now, on) returned _ {
        id == order.id and identical(was, judged) and identical(now, changed) and on == day
      }
    }
  }

  // So is the order once it's up to date again, with any notice that the action calls for.
  claim if succeeds {
    any backorder.after(_, _, _, day) returned changed {
      any backorder.caught_up(given, _, on, _) returned told {
        identical(given, changed) and on == day and any save(_, _, id, was, now, _) returned _ {
          id == order.id and identical(was, changed) and identical(now, told)
        }
      }
    }
  }

  changed = backorder.after(order.lines, number, action, order.today) catch refusal {
    fail error_for(refusal)
  }

  save(edit tx, reach, order.id, order.lines, changed, order.today)

  // Ending or moving a tie can make a line late, and its customer has to be told at once.
  told = backorder.caught_up(changed, order.expected, order.today, shop.policy())
  save(edit tx, reach, order.id, changed, told, order.today)
  set_next_review(edit tx, reach, order.id, told)
}

// Says yes to one of an order's notices, and to its sent ones that are no newer. Returns the ids of
// those that it accepted, lowest first. It fails as `act` does for a yes to that notice alone.
pub fn accept_order(edit tx: Tx, reach: Reach, order_id: Int, notice_id: Int) -> List<Int> {
  proved require reach.is_one_customer()

  // It's judged on the order as it has to be today, and on that order's latest notices.
  claim before latest_notices(_, _, id) {
    id == order_id and lock_and_catch_up(_, _, order_id) returned _
  }

  claim before backorder.after_order_yes(judged, _, given, day) {
    (any latest_notices(_, _, _) returned loaded { identical(given, loaded) })
      and any lock_and_catch_up(_, _, id) returned current {
        id == order_id and identical(judged, current.lines) and day == current.today
      }
  }

  // Both of the steps that the rules gave are saved, and their list is what's returned.
  claim if succeeds {
    any backorder.after_order_yes(judged, _, _, _) returned yes {
      result == yes.notice_ids
        and (any save(_, _, id, was, now, _) returned _ {
          id == order_id and identical(was, judged) and identical(now, yes.answered)
        })
        and any save(_, _, id, was, now, _) returned _ {
          id == order_id and identical(was, yes.answered) and identical(now, yes.covered)
        }
    }
  }

  LockedOrder { lines, today, .. } = lock_and_catch_up(edit tx, reach, order_id)
  named = error.found(tx.find<Issued>(issued(reach, order_id), notice_id))
  latest = latest_notices(edit tx, reach, order_id)
  yes = backorder.after_order_yes(lines, named, latest, today) catch refusal {
    fail error_for(refusal)
  }

  save(edit tx, reach, order_id, lines, yes.answered, today)
  save(edit tx, reach, order_id, yes.answered, yes.covered, today)
  set_next_review(edit tx, reach, order_id, yes.covered)
  yes.notice_ids
}

// `issue_notices` says how a batch is stored. An order's ids rise, since they're taken under its
// lock, so its later batches are higher.
fn issued(reach: Reach, order_id: Int) -> sql.Rows<Issued> {
  """
    select id, line_number, number, coalesce(issued_with, id) as batch
    from {access.notices(reach)} where order_id = {order_id}
    """
}

// Returns each line's latest notice, by the line's number.
fn latest_notices(edit tx: Tx, reach: Reach, order_id: Int) -> Map<Int, Issued> {
  notices = tx.all<Issued>("""
    select distinct on (line_number) * from {issued(reach, order_id)}
    order by line_number, number desc
    """)
  Map.of(notices, notice => (notice.line_number, notice))
}

// An order that's up to date, and stays locked until the commit. `expected` has the date of each
// line's product, by the product's id.
data LockedOrder { id: Int, lines: Lines, today: Date, expected: Map<Int, Date> }

fn lock_and_catch_up(edit tx: Tx, reach: Reach, order_id: Int) -> LockedOrder {
  claim if succeeds { result.id == order_id }

  // The lines and the date are read after the lock, since the wait for that may run past midnight.
  claim before lines_of(_, _, id) { id == order_id and lock_order(_, _, order_id) returned _ }
  claim before shop.today() { lock_order(_, _, order_id) returned _ }
  claim before backorder.caught_up(stored, _, day, _) {
    shop.today() returned day
      and any lines_of(_, _, _) returned loaded { identical(loaded, stored) }
  }

  // What the rules gave is what's saved and returned.
  claim if succeeds {
    any backorder.caught_up(stored, _, day, _) returned changed {
      identical(result.lines, changed)
        and result.today == day
        and any save(_, _, id, was, now, on) returned _ {
          id == order_id and identical(was, stored) and identical(now, changed) and on == day
        }
    }
  }

  lock_order(edit tx, reach, order_id)
  stored = lines_of(edit tx, reach, order_id)
  expected =
    Map.of_pairs(products_of(edit tx, stored).map((id, product) => (id, product.expected_on)))
  today = shop.today()
  lines = backorder.caught_up(stored, expected, today, shop.policy())
  save(edit tx, reach, order_id, stored, lines, today)
  LockedOrder { id: order_id, lines, today, expected }
}

data OrderKey is Row { id: Int }

pub fn lock_order(edit tx: Tx, reach: Reach, order_id: Int) {
  _ = error.found(tx.find_for_update<OrderKey>(access.orders_to_write(reach), order_id))
}

fn set_next_review(edit tx: Tx, reach: Reach, order_id: Int, lines: Lines) {
  review_at = if backorder.next_deadline(lines) is some(day) { shop.end_of(day) } else { none }
  tx.must_change(
    "update {access.orders_to_write(reach)} set review_at = {review_at} where id = {order_id}"
  )
}

fn error_for(refusal: Refusal) -> error.Error {
  match refusal {
    :no_such_line => error.not_found()
    :line_closed => error.conflict("the line has shipped or been canceled", code: "line_closed")
    :consent_ran_out => error.conflict("its accepted date has passed", code: "consent_ran_out")
    :on_hold => error.conflict("it's on hold past its accepted date", code: "on_hold")
    :too_many_units => error.conflict("that's more units than are left", code: "too_many_units")
    :notice_replaced => error.conflict("the line has a newer notice", code: "notice_replaced")
    :waits_for_gift => error.conflict("its gift has to ship first", code: "waits_for_gift")
    :gift_not_delayed => error.conflict("the gift hasn't been delayed", code: "gift_not_delayed")
    :chained_tie => error.conflict("a line can't be a gift and an accessory", code: "chained_tie")
    :nothing_to_send => error.conflict("the notice is accepted or closed", code: "nothing_to_send")
  }
}
