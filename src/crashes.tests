// Each of these has a change interrupted by simulated faults, such as a crash or a lost reply.
import keys
import server/scenarios { becomes_true, wait }
import ./days { date_of }
import ./scene { begin_day, for_line, new_sale, set_expected, test_keys, with_server }

with scenarios
with Keys, keys.KeyChecks = test_keys()

test "whatever fails, a delay gets one notice, and a cancel one refund for each line" {
  set_time_limit(5m)
  with_server(() => {
    sale = new_sale([9, 14])
    sale.send_slip(1, to: 19)
    _ = sale.tie(2, to: 1)
    simulate(() => {
      _ = set_expected(sale.product_of(1), 61)
      wait(1s)
    })

    sale.slip(1, to: 61)
    expect becomes_true(2m, () => sale.notice_statuses() == ["accepted", "needs_answer"])

    _ = simulate(() => sale.cancel(1))
    _ = sale.cancel(1)
    owed = sale.customer.get("/refunds")
    expect for_line(owed, 1, "cents") == [750] and for_line(owed, 2, "cents") == [1500]
  })
}

test "whatever fails, a notice is marked along with the silence or the time that it gives" {
  set_time_limit(5m)
  (day, deadline) = each((20, 20), (60, 7))
  with_server(() => {
    sale = new_sale([5])
    sale.slip(1, to: day)
    notice = sale.notice(1)
    _ = simulate(() => notice.mark())

    // A mark that was saved without its effect would stay so, since this one would change nothing.
    expect becomes_true(2m, () => notice.mark().end is :status(200))
    expect sale.show().text_at("lines.0.deadline") == date_of(deadline)
  })
}

test "whatever fails at midnight, a line that runs out gets one refund" {
  set_time_limit(5m)
  with_server(() => {
    sale = new_sale([9])
    begin_day(9, after: 24h - 1s)
    simulate(() => wait(2s))
    expect becomes_true(2m, () => for_line(sale.customer.get("/refunds"), 1, "cents") == [750])
  })
}
