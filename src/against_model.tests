// The server and the plain model in model.tests take the same steps, and have to show the same.
import json { Json }
import keys
import server/scenarios { Reply, TestClient, wait }
import ./model {
  Action, Model, Shopper, ShownItem, ShownLine, ShownNotice, ShownRefund, ShownToSend, Step,
}
import ./scene {
  Item, Person, accepted_notices, add_person, begin_day, for_line, new_product, place, send_units,
  set_expected, staff, test_keys, with_server,
}

with scenarios
with Keys, keys.KeyChecks = test_keys()

// ## Driving both

fn items_of<T: Json + Owned>(page: Reply) -> List<T> { json.decode<List<T>>(page.json_at("items")) }

// Returns a line's latest notice, or the one before that.
fn notice_id(client: TestClient, id: Int, at: Int, is_stale: Bool) -> Int? {
  ids = for_line(client.get("/notices?order_id={id}"), at + 1, "id")
  ids.get(ids.size - if is_stale { 2 } else { 1 })
}

// Returns none if there's no such notice to mark or answer.
fn send_action(customer: Person, id: Int, at: Int, action: Action, key: Str) -> Reply? {
  (client, line) = (customer.client, "/orders/{id}/lines/{at + 1}")
  match action {
    :ship(units) => send_units(id, at + 1, units, key)
    :cancel(by_staff) => (if by_staff { staff() } else { client }).post("{line}/cancel", "")
    :mark(is_stale) => staff().put("/notices/{try notice_id(client, id, at, is_stale)}/sent", "")
    :accept(is_stale) =>
      client.post("/notices/{try notice_id(client, id, at, is_stale)}/accept", "")
    :accept_order(is_stale) =>
      client.post("/notices/{try notice_id(client, id, at, is_stale)}/accept-order", "")
    :tie(gift) => client.put("{line}/gift", json.object().int("line", gift + 1).finish())
    :untie => client.delete("{line}/gift")
  }
}

// Returns false if the step names an order or a notice that isn't there, and so can't be sent.
fn send_step(people: [Person], plain: Model, step: Step, key: Str) -> Bool {
  match step {
    :expect_in(product, days) =>
      expect set_expected(product + 1, plain.today + days).status() == 200
    :pass(days) => begin_day(plain.today + days)
    :order(shopper) => {
      var items = List<Item>()
      for at, (product, days) in model.basket(shopper) {
        items.push(Item {
          product_id: product + 1,
          quantity: model.quantity,
          unit_cents: model.price_of(plain.orders.size, at),
          promised_on: plain.today + days,
        })
      }

      expect place(people[Int(shopper)], items).id == plain.orders.size + 1
    }
    :act(i, at, action) => {
      order = plain.orders.get(i) else return false
      reply = send_action(people[Int(order.shopper)], i + 1, at, action, key) else return false
      refusals = order.refusals(at, action, plain.today)
      if refusals.is_empty() {
        expect reply.status() == if action is :ship(_) { 201 } else { 200 }
        if action is :accept_order(_) {
          ids = order.taking_yes(at).filter_map(each => notice_id(staff(), i + 1, each, false))
          expect accepted_notices(reply) == ids.sorted()
        }
      } else {
        expect reply.status() == 409 and refusals.has(reply.text_at("code"))
      }
    }
  }

  true
}

// The background review may take the orders in any order, so these lists are sorted.
fn notices_in(page: Reply) -> List<ShownNotice> {
  items_of<ShownNotice>(page).sorted_by(notice => (notice.order_id, notice.line_number))
}

fn refunds_in(page: Reply) -> List<ShownRefund> {
  items_of<ShownRefund>(page).sorted_by(refund => (refund.order_id, refund.line_number))
}

fn listed(name: Str) -> List<ShownItem> { items_of<ShownItem>(staff().get("/worklists/{name}")) }

fn compare(people: [Person], plain: Model) {
  var notices = List<ShownNotice>(), refunds = List<ShownRefund>()
  for i, order in plain.orders {
    shown = people[Int(order.shopper)].client.get("/orders/{i + 1}")
    expect json.decode<List<ShownLine>>(shown.json_at("lines")) == order.shown_lines(plain.today)
    notices.append(order.shown_notices(i + 1))
    refunds.append(order.shown_refunds(i + 1))
  }

  for shopper in Shopper.all {
    client = people[Int(shopper)].client
    expect notices_in(client.get("/notices"))
      == notices.filter(notice => plain.orders[notice.order_id - 1].shopper == shopper)
    expect refunds_in(client.get("/refunds"))
      == refunds.filter(refund => plain.orders[refund.order_id - 1].shopper == shopper)
  }

  expect notices_in(staff().get("/notices")) == notices
  expect refunds_in(staff().get("/worklists/refund-today")) == refunds
  expect items_of<ShownToSend>(staff().get("/worklists/to-send")) == plain.to_send(none)
  expect listed("may-ship") == plain.may_ship(none)
  expect listed("needs-answer") == plain.needs_answer(none)
}

fn compare_filters(plain: Model) {
  for i, order in plain.orders {
    expect notices_in(staff().get("/notices?order_id={i + 1}")) == order.shown_notices(i + 1)
    expect refunds_in(staff().get("/refunds?order_id={i + 1}")) == order.shown_refunds(i + 1)
  }

  for product in 0..model.product_count {
    to_send = staff().get("/worklists/to-send?product_id={product + 1}")
    expect items_of<ShownToSend>(to_send) == plain.to_send(product)
    expect listed("may-ship?product_id={product + 1}") == plain.may_ship(product)
    expect listed("needs-answer?product_id={product + 1}") == plain.needs_answer(product)
  }
}

// Each shopper places an order, and then the server and the model both take the steps.
fn play(steps: List<Step>) {
  with_server(settings: ["SHORT_DELAY_DAYS={model.short_delay}"], () => {
    people = Shopper.all.map(shopper => add_person(shopper.name))
    for product in 0..model.product_count { _ = new_product("product {product}", 0) }

    var plain = model.new_model()
    for i, step in Shopper.all.map(shopper => Step.order(shopper)) + steps {
      if not send_step(people, plain, step, "step {i}") { continue }
      plain.take_step(step)
      wait(2s)
      compare(people, plain)
    }

    compare_filters(plain)
  })
}

// ## Runs

const mark = Action.mark(is_stale: false)

// Each round is a step of any kind and then an action, since actions have the most cases.
type Rounds = List<(Step, model.OrderIndex, model.LineIndex, Action)> where it.size <= 14

// Few generated runs would get as far as a tie, so some begin with one in each order.
test "the server agrees with a plain model" (rounds: Rounds, begins_tied: Bool) {
  set_time_limit(5m)
  var steps: List<Step> = if begins_tied {
    [
      :expect_in(0, 5),
      :act(0, 0, mark),
      :act(1, 1, mark),
      :act(0, 1, :tie(0)),
      :act(1, 0, :tie(1)),
      :expect_in(0, 9),
    ]
  } else {
    []
  }

  for (step, order, at, action) in rounds { steps.extend([step, :act(order, at, action)]) }
  play(steps)
}

type Accessory = Int where 1 <= it <= 2
type TieRounds = List<(Step, Accessory, Action)> where 1 <= it.size <= 8

// Untying only takes back a wait of over a week, so here Ann's first line may wait for 20 days. Her
// others begin tied to it, and each round ends by untying one of them.
test "the server agrees with the model as ties are ended and moved" (rounds: TieRounds) {
  set_time_limit(5m)
  var steps: List<Step> = [
    :expect_in(0, 20),
    :act(0, 0, :accept(is_stale: false)),
    :act(0, 1, :tie(0)),
    :act(0, 2, :tie(0)),
  ]
  for i, (step, at, action) in rounds {
    steps.extend([step, :act(0, at, action), :act(0, 1 + i % 2, :untie)])
  }

  play(steps)
}

type ArrivalRounds = List<(Accessory, model.Days, Action, Step)> where it.size <= 4
type FewSteps = List<Step> where it.size <= 4

// Few generated runs would ship all of a gift. Here Ann's may wait for 12 days, and each round has
// one of its accessories slip. Then it ships, and more steps follow.
test "the server agrees with the model when a gift arrives" (
  rounds: ArrivalRounds,
  marked: Accessory?,
  later: FewSteps,
) {
  set_time_limit(5m)
  var steps: List<Step> = [
    :expect_in(0, 12),
    :act(0, 0, :accept(is_stale: false)),
    :act(0, 1, :tie(0)),
    :act(0, 2, :tie(0)),
    :expect_in(1, 15),
  ]
  for (at, days, action, step) in rounds {
    steps.extend([:expect_in(at, days), :act(0, at, action), step])
  }

  if marked is some(at) { steps.push(:act(0, at, mark)) }
  play(steps + [:act(0, 0, :ship(1)), :act(0, 0, :ship(1))] + later)
}

type HoldRounds = List<(Step, model.LineIndex, Action)> where 1 <= it.size <= 8

// Few generated runs would leave a line on hold. Here Ann's first line is, and its accessory soon
// will be. Each round marks one of her notices, and ends with a day's passing.
test "the server agrees with the model while lines are on hold" (rounds: HoldRounds) {
  set_time_limit(5m)
  var steps: List<Step> = [
    :expect_in(0, 20),
    :act(0, 1, :tie(0)),
    :pass(2),
    :act(0, 0, mark),
    :act(1, 1, mark),
    :pass(2),
  ]
  for i, (step, at, action) in rounds {
    steps.extend([step, :act(0, i % 3, mark), :act(0, at, action), :pass(1)])
  }

  play(steps)
}

type Marked = List<model.LineIndex> where it.size <= 2

type SlipRounds = List<(model.Product, model.Days, Marked, Step, model.OrderIndex, model.LineIndex)>
  where 1 <= it.size <= 8

// Few generated runs would have several live, sent notices on an order with a tie. Here both orders
// begin so, and each round has a slip, and ends with a yes for a whole order.
test "the server agrees with the model on a yes for the whole order" (rounds: SlipRounds) {
  set_time_limit(5m)
  var steps: List<Step> = [
    :expect_in(1, 12),
    :expect_in(0, 15),
    :expect_in(2, 10),
    :act(0, 1, :tie(0)),
    :act(1, 2, :tie(0)),
    :act(0, 0, mark),
    :act(0, 1, mark),
    :act(1, 0, mark),
    :act(1, 2, mark),
  ]
  for (product, days, marked, step, order, at) in rounds {
    steps.push(:expect_in(product, days))
    for line in marked { steps.push(:act(order, line, mark)) }
    steps.extend([step, :act(order, at, :accept_order(is_stale: false))])
  }

  play(steps + [:act(0, 1, :untie), :act(1, 2, :untie)])
}

test "the server agrees with the model through a rush that generated steps seldom reach" {
  play([
    // One slip is short for Ann's line, long for one of Bo's, and no delay for his other.
    :expect_in(0, 6),
    :act(0, 0, mark),
    :act(1, 0, :tie(1)),
    :act(0, 1, :tie(0)),
    :pass(1),
    :expect_in(0, 9),
    :order(:ann),  // It's late as it's entered.
    :act(1, 1, :accept(is_stale: true)),
    :act(1, 1, :accept(is_stale: false)),
    :act(1, 1, :accept(is_stale: false)),

    // The accessories have delays of their own, and the gift's yes closes Ann's.
    :expect_in(1, 8),
    :act(2, 1, mark),
    :act(0, 0, :accept(is_stale: false)),
    :expect_in(1, 12),
    :act(1, 0, :accept(is_stale: false)),
    :act(1, 0, :ship(1)),
    :act(1, 1, :ship(1)),
    :act(1, 0, :ship(1)),

    // A delay is called off and comes back, and then consent runs out line by line.
    :expect_in(0, 0),
    :act(2, 0, :accept(is_stale: false)),
    :expect_in(0, 12),
    :act(0, 0, :cancel(by_staff: true)),
    :pass(3),
    :act(1, 0, :cancel(by_staff: false)),
    :expect_in(0, 11),  // Bo's order is still reviewed, for its other lines.
    :pass(3),
    :act(2, 0, :accept(is_stale: false)),
    :pass(3),
    :pass(1),
  ])
}
