import keys
import server/scenarios { wait }
import ./days { date_of }
import ./scene {
  Item, add_person, begin_day, new_product, new_sale, place, send_units, test_keys, with_server,
  write_directly,
}

with scenarios
with Keys, keys.KeyChecks = test_keys()

test "what hasn't shipped is canceled and refunded when the accepted day ends" {
  with_server(settings: ["SHOP_ZONE=America/Chicago"], () => {
    sale = new_sale([9])
    _ = send_units(sale.id, 1, units: 1, key: "a")
    begin_day(10, after: 5h + 59m)
    wait(50s)
    expect sale.show().text_at("lines.0.status") == "open"

    wait(15s)
    expect sale.show().text_at("lines.0.canceled_for") == "consent_ran_out"
    refunds = sale.customer.get("/refunds")
    expect refunds.int_at("items.size") == 1 and refunds.int_at("items.0.cents") == 500
    expect refunds.text_at("items.0.due_on") == date_of(10)
    expect send_units(sale.id, 1, units: 1, key: "b").text_at("code") == "consent_ran_out"
  })
}

test "each line runs out on its own date, even if the server was off then" {
  with_server(() => {
    (ann, product_id) = (add_person("ann"), new_product("train", 4))
    _ = place(ann, [19, days.calendar_end, 9].map(day => Item { product_id, promised_on: day }))

    for (day, lines) in [(14, 1), (19, 1), (20, 2), (92, 2)] {
      begin_day(day)
      wait(5s)
      expect ann.client.get("/refunds").int_at("items.size") == lines
    }
  })
}

test "an accessory that has run out with its gift is shown and refused as the gift is" {
  with_server(() => {
    sale = new_sale([5, 20, 20])
    sale.slip(1, to: 60)
    sale.slip(2, to: 60)
    expect sale.tie(2, to: 1).status() == 200
    expect write_directly("update orders set review_at = null") is :saved
    begin_day(6)

    for status in ["on_hold", "canceled"] {
      order = sale.show()
      expect [0, 1, 2].map(at => order.text_at("lines.{at}.status")) == [status, status, "open"]
      for n in 1..=2 {
        refusals = [
          sale.cancel(n),
          send_units(sale.id, n, units: 1, key: "a"),
          sale.notice(n).accept(),
          sale.notice(n).accept_order(),
          sale.untie(n),
          sale.tie(n, to: 3),
          sale.tie(3, to: n),
        ]
        expect refusals.map(reply => (reply.status(), reply.text_at("code")))
          == List.filled(7, (409, "consent_ran_out"))
      }

      expect write_directly("update orders set review_at = now()") is :saved
      wait(2s)
    }

    refunds = sale.customer.get("/refunds")
    expect refunds.int_at("items.size") == 2
    expect [0, 1].map(
      at => (refunds.int_at("items.{at}.units"), refunds.text_at("items.{at}.reason"))
    ) == [(3, "consent_ran_out"), (3, "gift_canceled")]
  })
}
