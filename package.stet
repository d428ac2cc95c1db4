stet 55 sha384:26ddffcae810c9e652173bd82c143449b901fbec22662ef3d37be99e9c436ea6b13803723d2f2c6d0cbd96cded67af8a

// All that this program may access.
limits src/main.stet
  may listen on ($HOST or 127.0.0.1):($PORT or 8080)
  may connect to $DATABASE_URL

  // One file says which rows a statement can reach.
  only src/access may use server/tables
  only src/ledger may use src/access.lines_to_write, src/access.shipments_to_write
  only src/ledger may use src/access.refunds_to_write
  only src/ledger may use src/access.notices_to_write, src/access.consents_to_write
  only src/products may use src/access.orders_awaiting
  only src/review may use src/access.as_job, src/access.orders_for_job
  nobody may use db.unchecked
