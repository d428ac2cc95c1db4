// Helpers for tests that run the real server beside an empty database, on a simulated network and
// clock. Dates are given as day numbers (days.tests).
import json { Json }
import keys { FakeKeys }
import sql
import server/db { Schema }
import server/scenarios { Reply, TestClient, as_user }
import server/test_db
import ./database
import ./days { calendar_day, date_of }
import ./main

const admin_token: Str = "the admin's token for tests"

// The test database accepts any client, so its password is empty.
pub fn test_keys(token: Str = admin_token) -> FakeKeys {
  FakeKeys.with_keys([("DATABASE_URL", "".bytes), ("ADMIN_TOKEN", token.bytes)])
}

pub fn with_token(name: Str, token: Str) -> TestClient {
  as_user(name).with_header("authorization", "Bearer {token}")
}

pub fn staff() -> TestClient { with_token("admin", admin_token) }

pub data Person { id: Int, client: TestClient }

pub fn add_person(name: Str, role: Str = "customer") -> Person {
  body = json.object().text("name", name).text("role", role).finish()
  id = staff().post("/accounts", body).int_at("id")
  Person { id, client: with_token(name, staff().post("/accounts/{id}/token", "").text_at("token")) }
}

pub fn with_server(settings: [Str] = [], scene: fn()) {
  test_db.run(main.main, database.Migrations.steps, settings: settings, scene)
}

pub fn try_to_add_product(sku: Str, expected_on: Int) -> Reply {
  body = json.object().text("sku", sku).text("expected_on", date_of(expected_on)).finish()
  staff().post("/products", body)
}

pub fn new_product(sku: Str, expected_on: Int) -> Int {
  try_to_add_product(sku, expected_on).int_at("id")
}

pub fn set_expected(product_id: Int, day: Int, by: TestClient? = none) -> Reply {
  body = json.object().text("expected_on", date_of(day)).finish()
  (by else staff()).put("/products/{product_id}/expected-date", body)
}

pub data Item { product_id: Int, quantity: Int = 3, unit_cents: Int = 250, promised_on: Int = 9 }

data SentItem is Json { product_id: Int, quantity: Int, unit_cents: Int, promised_on: Text }

fn Item.as_sent(self) -> SentItem {
  SentItem {
    product_id: @product_id,
    quantity: @quantity,
    unit_cents: @unit_cents,
    promised_on: date_of(@promised_on),
  }
}

pub fn try_to_place(customer_id: Int, reference: Str, items: List<Item>) -> Reply {
  body = json.object().int("customer_id", customer_id).text("reference", reference)
  staff().post("/orders", body.put("lines", items.map(item => item.as_sent())).finish())
}

// An order that has been entered. `product_ids` has the product of each of its lines.
pub data Sale { id: Int, customer: TestClient, product_ids: List<Int> }

pub fn place(customer: Person, items: List<Item>) -> Sale {
  earlier = customer.client.get("/orders").int_at("items.size")
  id = try_to_place(customer.id, "{customer.id}-{earlier + 1}", items).int_at("id")
  Sale { id, customer: customer.client, product_ids: items.map(item => item.product_id) }
}

// The usual scene: a new customer's order, with a line for each of these days. Line n has 3 units
// at n times $2.50, of a product of its own, and is promised and expected on its day.
pub fn new_sale(days: [Int], customer: Str = "ann") -> Sale {
  // The account comes before the products, or the test that keeps customers apart can't run.
  person = add_person(customer)
  var items = List<Item>()
  for at, day in days {
    product_id = new_product("{customer}'s product {at + 1}", day)
    items.push(Item { product_id, unit_cents: 250 * (at + 1), promised_on: day })
  }

  place(person, items)
}

pub fn Sale.show(self) -> Reply { @customer.get("/orders/{@id}") }

pub fn Sale.product_of(self, number: Int) -> Int { @product_ids[number - 1] }

// Moves the date of this line's product, and returns once its orders have been reviewed.
pub fn Sale.slip(self, number: Int, to: Int) {
  expect set_expected(@product_of(number), to).status() == 200
  scenarios.wait(2s)
}

// Like `slip`, and then staff mark the order's latest notice as sent.
pub fn Sale.send_slip(self, number: Int, to: Int) {
  @slip(number, to)
  expect @notice(@notice_statuses().size).mark().status() == 200
}

pub fn Sale.notice_statuses(self) -> List<Text> {
  notices = @customer.get("/notices?order_id={@id}")
  List.filled_by(notices.int_at("items.size"), i => notices.text_at("items.{i}.status"))
}

pub data Notice { id: Int, customer: TestClient }

// Returns the order's nth notice to be issued. Like its lines, they're counted from 1.
pub fn Sale.notice(self, nth: Int) -> Notice {
  id = @customer.get("/notices?order_id={@id}").int_at("items.{nth - 1}.id")
  Notice { id, customer: @customer }
}

pub fn Notice.mark(self, by: TestClient? = none) -> Reply {
  (by else staff()).put("/notices/{@id}/sent", "")
}

pub fn Notice.accept(self, by: TestClient? = none) -> Reply {
  (by else @customer).post("/notices/{@id}/accept", "")
}

pub fn Notice.accept_order(self, by: TestClient? = none) -> Reply {
  (by else @customer).post("/notices/{@id}/accept-order", "")
}

// Returns the ids of the notices that a yes for the whole order accepted.
pub fn accepted_notices(reply: Reply) -> List<Int> {
  expect reply.status() == 200
  json.decode<List<Int>>(reply.json_at("accepted_notices"))
}

pub fn Sale.tie(self, number: Int, to: Int) -> Reply {
  @customer.put("/orders/{@id}/lines/{number}/gift", json.object().int("line", to).finish())
}

pub fn Sale.untie(self, number: Int) -> Reply {
  @customer.delete("/orders/{@id}/lines/{number}/gift")
}

pub fn Sale.cancel(self, number: Int) -> Reply {
  @customer.post("/orders/{@id}/lines/{number}/cancel", "")
}

pub fn send_units(
  order_id: Int,
  number: Int,
  units: Int,
  key: Str,
  by: TestClient? = none,
) -> Reply {
  (by else staff()).with_header("idempotency-key", key)
    .post("/orders/{order_id}/lines/{number}/shipments", json.object().int("units", units).finish())
}

// Skips to this long after a day's start in UTC. Time passes quickest while the server is off.
pub fn begin_day(day: Int, after: Duration = 9h) {
  start = calendar_day(day).start_of_day()
  scenarios.kill()
  scenarios.wait(start + after - Clock.now())
  scenarios.start([])
}

// Returns a line's accepted date and its basis.
pub fn accepted_date(order: Reply, number: Int) -> (Text, Text) {
  line = "lines.{number - 1}"
  (order.text_at("{line}.accepted_through"), order.text_at("{line}.accepted_by"))
}

// Returns each listed line's order and number.
pub fn worklist(name: Str) -> List<(Int, Int)> {
  page = staff().get("/worklists/{name}")
  number = if name.starts_with("to-send") { "line_number" } else { "number" }
  List.filled_by(page.int_at("items.size"), i => {
    (page.int_at("items.{i}.order_id"), page.int_at("items.{i}.{number}"))
  })
}

// Returns the ids or the amounts that a list has for one line.
pub fn for_line(list: Reply, number: Int, field: Str) -> List<Int> {
  List
    .filled_by(list.int_at("items.size"), i => i)
    .filter(i => list.int_at("items.{i}.line_number") == number)
    .map(i => list.int_at("items.{i}.{field}"))
}

pub type Outcome = saved | broke(rule: Text)

// Sends a statement as another program would. Any error but a broken rule fails the test.
pub fn write_directly(statement: sql.Statement) -> Outcome {
  with db.Pool = db.new_pool(), db.Db = test_db.of_scene() {
    db.transaction(tx => tx.execute(statement)) catch e {
      return :broke("{e.reason}".strip_prefix("it broke the rule ") else fail e)
    }
  }

  :saved
}

// Statements take no time in a scene, so a test that needs a slow one calls this, and then
// `pause_order`.
pub fn allow_pauses() {
  expect write_directly("""
    create function pause() returns trigger language plpgsql as
      'begin perform pg_advisory_xact_lock(hashtext(new.reference)); return null; end'
    """)
    is :saved
  expect write_directly("""
    create constraint trigger pause after update on orders initially deferred
      for each row when (new.review_at > now()) execute function pause()
    """)
    is :saved
}

// Until this returns, entering or reviewing that order stops just short of its commit. The time has
// to be under 3 s, or the pause is ended for being idle.
pub fn pause_order(reference: Str, time: Duration) {
  with db.Pool = db.new_pool(), db.Db = test_db.of_scene() {
    db.transaction_no_retry(tx => {
      tx.execute("select pg_advisory_xact_lock(hashtext({reference}))")
      scenarios.wait(time)
    })
  }
}
