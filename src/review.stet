// Brings each order up to date when its `review_at` comes, which is when a line runs out
// or a buyer changes a date.
// Every action does the same first, so a review that's late never lets a line ship.
import server/db { Tx }
import server/jobs_sql
import ./access
import ./ledger

pub fn run() {
  jobs_sql.times(access.orders_for_job(), "review_at", key: "id").when_due(review_order)
}

fn review_order(_: Text, edit tx: Tx, id: Str) {
  ledger.review(edit tx, access.as_job(), id.to_int() else panic("an order's id is a number"))
}
