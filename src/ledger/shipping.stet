// A shipment is the one action that needs a key. That's kept for good, so it's never counted twice.
part of ledger

// Fails as `act` does, or with 409 if this line has already had a shipment with this key.
pub fn ship(edit tx: Tx, reach: Reach, order_id: Int, number: Int, units: Units, key: Str) {
  // It's judged on the order as it has to be today, and is then recorded under its key.
  claim before judge_and_save(_, _, order, n, asked) {
    n == number and asked == :ship(units) and any lock_and_catch_up(_, _, id) returned current {
      id == order_id and identical(order, current)
    }
  }

  claim if succeeds { judge_and_save returned _ }
  claim if succeeds { record_shipment(_, _, _, number, units, key) returned _ }

  order = lock_and_catch_up(edit tx, reach, order_id)

  // This comes before the rules, since their refusal would suggest that it had never been recorded.
  if has_shipment(edit tx, reach, order_id, number, key) {
    fail error.conflict("that shipment has been recorded", code: "already_done")
  }

  judge_and_save(edit tx, reach, order, number, :ship(units))
  record_shipment(edit tx, reach, order, number, units, key)
}

fn has_shipment(edit tx: Tx, reach: Reach, order_id: Int, number: Int, key: Str) -> Bool {
  tx.one<Int>("""
    select id from {access.shipments(reach)}
    where order_id = {order_id} and line_number = {number} and key_hash = {hash_of(key)}
    """)
    is not none
}

fn record_shipment(
  edit tx: Tx,
  reach: Reach,
  order: LockedOrder,
  number: Int,
  units: Units,
  key: Str,
) {
  tx.execute("""
    insert into {access.shipments_to_write(reach, order.id)}
      (line_number, units, shipped_on, key_hash)
    values ({number}, {units}, {order.today}, {hash_of(key)})
    """)
}

type KeyHash {}

// A long key wouldn't fit in the index.
fn hash_of(key: Str) -> sql.Fragment<KeyHash> { "sha256(convert_to({key}, 'UTF8'))" }
