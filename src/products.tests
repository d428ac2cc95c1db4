import keys
import server/scenarios
import ./days { date_of }
import ./scene { add_person, new_product, set_expected, test_keys, try_to_add_product, with_server }

with scenarios
with Keys, keys.KeyChecks = test_keys()

test "buyers keep the expected dates, and customers can't" {
  with_server(() => {
    (buyer, ann) = (add_person("bea", "buyer").client, add_person("ann").client)
    id = new_product("train", 9)
    expect set_expected(id, 19, by: buyer).status() == 200
    expect set_expected(id, 24, by: ann).status() == 403
    expect set_expected(id + 1, 24).status() == 404
    expect buyer.get("/products").text_at("items.0.expected_on") == date_of(19)
    expect try_to_add_product("train", 9).status() == 409
  })
}

// It's still the day before day 0 in Honolulu.
test "a date that has passed in the shop's time zone is refused" {
  with_server(settings: ["SHOP_ZONE=Pacific/Honolulu"], () => {
    id = new_product("train", 9)
    expect set_expected(id, -1).status() == 200
    expect set_expected(id, -2).status() == 400
  })
}
