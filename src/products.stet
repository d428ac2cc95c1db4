// Buyers keep the date on which each product is expected to ship.
import error
import json { Json }
import time { Date }
import server/db { Page, Tx }
import server/http { Created }
import server/owned
import server/verbs { Verbs }
import ./access { Buyer, Product }
import ./shop

pub fn add_routes(edit router: http.Router<Text>) {
  router.read("GET /products", list_products)
  router.change("POST /products", add_product)
  router.change("PUT /products/:id/expected-date", set_expected_date)
}

fn list_products(_: Buyer, paging: owned.Wanted<100>) -> Page<Product> {
  db.page<Product>(access.products(), "id", paging.page())
}

type Sku = Text where 1 <= it.char_count() <= 100
data NewProduct is Json { sku: Sku, expected_on: Date }

fn add_product(buyer: Buyer, edit tx: Tx, new: NewProduct) -> Created<Product> {
  check_not_past(new.expected_on)
  Created(
    tx.execute_one<Product>("""
      insert into {access.products_for_buyer(buyer)} (sku, expected_on)
      values ({new.sku}, {new.expected_on})
      on conflict (sku) do nothing returning *
      """)
      else fail error.conflict("another product has that SKU", code: "sku_taken")
  )
}

data NewDate is Json { expected_on: Date }

fn set_expected_date(buyer: Buyer, edit tx: Tx, id: Int, new: NewDate) -> Product {
  check_not_past(new.expected_on)
  product = error.found(tx.execute_one<Product>("""
    update {access.products_for_buyer(buyer)} set expected_on = {new.expected_on}
    where id = {id} returning *
    """))

  // A product may have too many orders for one request, so review.stet issues the notices. The
  // orders are locked by id, or two buyers could deadlock.
  orders = access.orders_awaiting(buyer, id)
  tx.execute("""
    update {orders} set review_at = least(review_at, now())
    where id in (select id from {orders} order by id for no key update)
    """)
  product
}

// A slip in the year would otherwise tell customers that their delay was over.
fn check_not_past(expected_on: Date) {
  error.check(expected_on >= shop.today(), "expected_on has passed", code: "date_passed")
}
