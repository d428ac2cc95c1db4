import keys
import tasks
import server/scenarios { wait }
import ./scene { add_person, begin_day, new_gift_sale, send_units, staff, test_keys, with_server }

with scenarios
with Keys, keys.KeyChecks = test_keys()

test "an accessory waits for its gift, under the gift's yes, and then ships" {
  with_server(() => {
    sale = new_gift_sale()
    expect sale.tie(2, to: 1).text_at("code") == "gift_not_delayed"
    _ = sale.slip_to("2027-05-01")
    expect sale.tie(2, to: 1).int_at("lines.1.gift") == 1
    expect sale.accept(0).text_at("lines.1.accepted_through") == "2027-05-01"

    begin_day("2027-05-01")
    expect send_units(sale.id, 2, units: 3, key: "a").text_at("code") == "waits_for_gift"
    expect send_units(sale.id, 1, units: 3, key: "b").status() == 201
    expect send_units(sale.id, 2, units: 3, key: "c").status() == 201
  })
}

test "a gift that's canceled or runs out is refunded with its unshipped accessories" {
  runs_out = each(false, true)
  with_server(() => {
    sale = new_gift_sale()
    _ = send_units(sale.id, 2, units: 1, key: "a")
    _ = sale.slip_to("2027-05-01")
    _ = sale.tie(2, to: 1)
    if runs_out { begin_day("2027-03-11") } else { _ = sale.cancel(1) }

    wait(2s)
    refunds = sale.customer.get("/refunds")
    expect refunds.int_at("items.size") == 2 and refunds.int_at("items.0.cents") == 750
    expect refunds.int_at("items.1.cents") == 200
    expect refunds.text_at("items.1.reason") == "gift_canceled"
  })
}

test "only the customer ties and unties" {
  with_server(() => {
    sale = new_gift_sale()
    _ = sale.slip_to("2027-03-20")
    path = "/orders/{sale.id}/lines/2/gift"
    for other in [staff(), add_person("bo").client] {
      expect other.put(path, `{"line":1}`).status() == 404 and other.delete(path).status() == 404
    }

    expect sale.tie(2, to: 1).status() == 200 and sale.customer.delete(path).status() == 200
    expect send_units(sale.id, 2, units: 3, key: "a").status() == 201
  })
}

test "a tie that races its gift's cancel is either refunded with it or refused" {
  with_server(() => {
    sale = new_gift_sale()
    _ = sale.slip_to("2027-03-20")
    replies = simulate(only: [], () => {
      tasks.map_index(2, i => if i == 0 { sale.tie(2, to: 1) } else { sale.cancel(1) })
    })

    expected = if replies[0].status() == 200 { "canceled" } else { "open" }
    expect sale.show().text_at("lines.1.status") == expected
  })
}
