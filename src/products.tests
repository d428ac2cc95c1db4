import keys
import server/scenarios
import ./scene { add_person, new_product, set_expected, staff, test_keys, with_server }

with scenarios
with Keys, keys.KeyChecks = test_keys()

test "buyers keep the expected dates, and customers can't" {
  with_server(() => {
    (buyer, ann) = (add_person("bea", "buyer").client, add_person("ann").client)
    id = new_product("train", "2027-03-10")
    expect set_expected(id, "2027-03-20", by: buyer).status() == 200
    expect set_expected(id, "2027-03-25", by: ann).status() == 403
    expect set_expected(id + 1, "2027-03-25").status() == 404
    expect buyer.get("/products").text_at("items.0.expected_on") == "2027-03-20"
    expect staff().post("/products", `{"sku":"train","expected_on":"2027-03-10"}`).status() == 409
  })
}

// It's still February 28 in Honolulu.
test "a date that has passed in the shop's time zone is refused" {
  with_server(settings: ["SHOP_ZONE=Pacific/Honolulu"], () => {
    id = new_product("train", "2027-03-10")
    expect set_expected(id, "2027-02-28").status() == 200
    expect set_expected(id, "2027-02-27").status() == 400
  })
}
