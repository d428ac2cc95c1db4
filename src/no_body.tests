import keys
import server/scenarios
import ./scene { new_sale, staff, test_keys, with_server }

with scenarios
with Keys, keys.KeyChecks = test_keys()

// This finds each route by itself. No route has a use for any of these bodies.
test "no write is done with a body that it doesn't understand" {
  body =
    each(`{"dry_run":true}`, `{"dry_run":null}`, "[]", "null", "false", "no=1", "\{", "\{}1", " ")
  with_server(() => {
    sale = new_sale([9, 14])
    sale.slip(1, to: 61)
    _ = sale.tie(2, to: 1)
    lists = ["/orders/1", "/notices", "/refunds"]
    before = lists.map(path => sale.customer.get(path).body)

    var not_refused = List<Text>()
    for (method, pattern) in scenarios.served_routes().filter(route => route.0 != "GET") {
      path = pattern.replace(":id", "1").replace(":number", "2")
      [by_staff, by_customer] = [staff(), copy sale.customer].map(caller => {
        caller.with_header("idempotency-key", "{method}{path}").call(method, path, body).status()
      }) else panic("there are two")

      if by_staff != 400 or by_customer is not 400 | 403 { not_refused.push("{method} {pattern}") }
    }

    expect not_refused.is_empty()
    expect lists.map(path => sale.customer.get(path).body) == before
  })
}

test "each write that takes no body is done with an empty object, however that's spaced" {
  body = each("\{}", " \{ }\n")
  with_server(() => {
    sale = new_sale([9, 14])
    sale.slip(1, to: 61)
    expect staff().put("/notices/1/sent", body).status() == 200
    for path in ["/notices/1/accept", "/notices/1/accept-order", "/orders/1/lines/1/cancel"] {
      expect sale.customer.post(path, body).status() == 200
    }

    expect sale.customer.call("DELETE", "/orders/1/lines/2/gift", body).status() == 200
    expect staff().post("/accounts/2/token", body).status() == 201
  })
}
