import keys
import server/scenarios
import ./scene { Item, add_person, new_product, place, staff, test_keys, try_to_place, with_server }

with scenarios
with Keys, keys.KeyChecks = test_keys()

test "an order starts with its promised dates, and only its customer and staff see it" {
  with_server(() => {
    (ann, bo) = (add_person("ann"), add_person("bo"))
    train = new_product("train", "2027-03-05")
    id = place(ann, [Item { product_id: train }, Item { product_id: train, quantity: 1 }])

    order = ann.client.get("/orders/{id}")
    expect order.int_at("lines.1.number") == 2 and order.text_at("lines.0.product.sku") == "train"
    expect order.text_at("lines.0.accepted_through") == "2027-03-10"
    expect order.text_at("lines.0.accepted_by") == "promise"
    expect staff().get("/orders?reference={order.text_at("reference")}").int_at("items.0.id") == id
    expect staff().get("/orders?reference=other").int_at("items.size") == 0

    for other in [bo.client, add_person("bea", "buyer").client] {
      expect other.get("/orders/{id}").status() == 404
      expect other.get("/orders").int_at("items.size") == 0
    }
  })
}

test "a bad order is refused whole, and no order is entered twice" {
  with_server(() => {
    ann = add_person("ann")
    good = Item { product_id: new_product("train", "2027-03-05") }
    for bad in [
      Item { product_id: 99 },
      Item { ..good, quantity: 0 },
      Item { ..good, unit_cents: -1 },
      Item { ..good, promised_on: "2027-02-28" },
    ] {
      expect try_to_place(ann.id, "A-1", [good, bad]).status() == 400
    }

    expect try_to_place(ann.id, "A-1", []).status() == 400
    expect try_to_place(add_person("bea", "buyer").id, "A-1", [good]).status() == 400
    expect try_to_place(ann.id, "A-1", [good]).status() == 201
    expect try_to_place(ann.id, "A-1", [good]).status() == 409
  })
}
