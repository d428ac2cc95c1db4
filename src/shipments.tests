import keys
import tasks
import server/scenarios { becomes_true }
import ./days { date_of }
import ./scene {
  Item, accepted_date, add_person, begin_day, new_product, new_sale, place, send_units, staff,
  test_keys, with_server,
}

with scenarios
with Keys, keys.KeyChecks = test_keys()

test "a line ships in parts, up to its quantity" {
  with_server(() => {
    sale = new_sale([9])
    expect send_units(sale.id, 1, units: 2, key: "a").text_at("lines.0.status") == "open"
    expect send_units(sale.id, 1, units: 2, key: "b").text_at("code") == "too_many_units"
    expect send_units(sale.id, 1, units: 1, key: "c").text_at("lines.0.status") == "shipped"
    expect send_units(sale.id, 1, units: 1, key: "d").text_at("code") == "line_closed"
    expect send_units(sale.id, 2, units: 1, key: "e").status() == 404
  })
}

test "only staff ship, and only with a key" {
  with_server(() => {
    sale = new_sale([9])
    path = "/orders/{sale.id}/lines/1/shipments"
    with_empty_key = staff().with_header("idempotency-key", " ")  // With "", none would be sent.
    for (caller, code) in [(staff(), "key_required"), (with_empty_key, "odd_key")] {
      refused = caller.post(path, `{"units":1}`)
      expect refused.status() == 400 and refused.text_at("code") == code
    }

    expect sale.customer.with_header("idempotency-key", "a").post(path, `{"units":1}`).status()
      == 403
  })
}

test "a line ships until midnight on its accepted day, in the shop's time zone" {
  with_server(settings: ["SHOP_ZONE=America/Chicago"], () => {
    sale = new_sale([9])
    begin_day(10, after: 5h + 59m)
    expect send_units(sale.id, 1, units: 1, key: "a").status() == 201
    scenarios.wait(1m)
    expect send_units(sale.id, 1, units: 1, key: "b").status() == 409
  })
}

test "packers who ship at once can't send more than was ordered" {
  with_server(() => {
    sale = new_sale([9])
    statuses = tasks.map_index(5, i => send_units(sale.id, 1, units: 1, key: "k{i}").status())
    expect statuses.sorted() == [201, 201, 201, 409, 409]
  })
}

test "a retry doesn't ship twice, even if a reply is lost" {
  with_server(() => {
    sale = new_sale([9])
    _ = simulate(only: [:lost_reply], () => send_units(sale.id, 1, units: 1, key: "a"))
    expect send_units(sale.id, 1, units: 1, key: "a").status() == 201
    expect sale.show().int_at("lines.0.shipped") == 1
  })
}

test "a shipment that's sent again days later, or by another packer, isn't counted twice" {
  is_later = each(true, false)
  with_server(() => {
    (sale, sam) = (new_sale([9]), add_person("sam", "staff").client)
    expect send_units(sale.id, 1, units: 1, key: "box-1").status() == 201
    if is_later { begin_day(2) }

    again = send_units(sale.id, 1, units: 1, key: "box-1", by: if is_later { staff() } else { sam })
    expect sale.cancel(1).int_at("lines.0.refunded_cents") == 500
    expect again.status() == 409 and again.text_at("code") == "already_done"
  })
}

test "a repeat is told that it was recorded, even with a long key and once its line has closed" {
  with_server(() => {
    (sale, sam) = (new_sale([9]), add_person("sam", "staff").client)
    key = List.filled_by(2000, i => "{i}").join("-")
    expect send_units(sale.id, 1, units: 3, key).status() == 201
    expect send_units(sale.id, 1, units: 3, key, by: sam).text_at("code") == "already_done"
  })
}

test "two packers who send one parcel at once record it once" {
  with_server(() => {
    (sale, packers) = (new_sale([9]), [staff(), add_person("sam", "staff").client])
    statuses = simulate(only: [], () => {
      tasks.map_index(2, i => send_units(sale.id, 1, units: 1, key: "a", by: packers[i]).status())
    })

    expect statuses.sorted() == [201, 409] and sale.show().int_at("lines.0.shipped") == 1
  })
}

test "a parcel's key is taken once on each of its lines, in one order or several" {
  with_server(() => {
    (sale, other) = (new_sale([5, 5]), new_sale([9], "bo"))
    sam = add_person("sam", "staff").client
    sale.send_slip(1, to: 20)
    expect sale.tie(2, to: 1).status() == 200

    parcel = [(sale.id, 1), (sale.id, 2), (other.id, 1)]
    replies = parcel.map(((id, number)) => send_units(id, number, units: 2, key: "box-1"))
    expect replies.map(reply => reply.status()) == [201, 201, 201]

    again = send_units(sale.id, 2, units: 2, key: "box-1")
    expect again.status() == 201 and again.body == replies[1].body
    changed = send_units(sale.id, 2, units: 1, key: "box-1")
    expect changed.status() == 409 and changed.text_at("code") == "key_reused"
    from_sam = send_units(sale.id, 2, units: 2, key: "box-1", by: sam)
    expect from_sam.status() == 409 and from_sam.text_at("code") == "already_done"

    for (id, number) in parcel {
      expect staff().get("/orders/{id}").int_at("lines.{number - 1}.shipped") == 2
    }
  })
}

test "a packer who sends each of a parcel's lines twice at once records each once" {
  with_server(() => {
    sale = new_sale([5, 5])
    replies = simulate(only: [], () => {
      tasks.map_index(4, i => send_units(sale.id, 1 + i % 2, units: 1, key: "box-1"))
    })

    expect replies.all(reply => reply.status() == 201)
    expect replies[0].body == replies[2].body and replies[1].body == replies[3].body
    expect [0, 1].map(at => sale.show().int_at("lines.{at}.shipped")) == [1, 1]
  })
}

test "whatever fails, retrying a parcel counts each of its lines once, and unties with the gift" {
  set_time_limit(5m)
  with_server(() => {
    sale = new_sale([5, 5])
    sale.send_slip(1, to: 20)
    expect sale.tie(2, to: 1).status() == 200
    _ = simulate(() => send_units(sale.id, 1, units: 3, key: "box-1"))

    for (number, units) in [(1, 3), (2, 1), (2, 1)] {
      expect becomes_true(2m, () => send_units(sale.id, number, units, "box-1").end is :status(201))
    }

    order = sale.show()
    expect [0, 1].map(at => order.int_at("lines.{at}.shipped")) == [3, 1]
    expect accepted_date(order, 2) == (date_of(7), "tie")
  })
}

test "a refused shipment doesn't use up its key, and nor does a shipment for another route" {
  with_server(() => {
    sale = new_sale([5, 5])
    sale.send_slip(1, to: 20)
    expect sale.tie(2, to: 1).status() == 200

    refused = send_units(sale.id, 2, units: 1, key: "box-9")
    expect refused.status() == 409 and refused.text_at("code") == "waits_for_gift"
    for number in 1..=2 {
      expect send_units(sale.id, number, units: 1, key: "box-9").status() == 201
    }

    keyed = staff().with_header("idempotency-key", "box-9")
    expect keyed.post("/orders/{sale.id}/lines/2/cancel", "").status() == 200
    refunds = sale.customer.get("/refunds")
    expect refunds.int_at("items.size") == 1 and refunds.int_at("items.0.units") == 2
    expect refunds.text_at("items.0.reason") == "shop_canceled"
  })
}

test "on any other route, a key is for just one request" {
  with_server(() => {
    sale = new_sale([5, 5])
    keyed = staff().with_header("idempotency-key", "a")
    expect keyed.post("/orders/{sale.id}/lines/1/cancel", "").status() == 200
    expect keyed.post("/orders/{sale.id}/lines/2/cancel", "").text_at("code") == "key_reused"
  })
}

type Packer = admin | sam
type OneOrTwo = Int where 1 <= it <= 2
type BoxNumber = Int where 1 <= it <= 4
type Days = Int where 0 <= it <= 40

data Send { packer: Packer, order: OneOrTwo, line: OneOrTwo, box: BoxNumber, units: OneOrTwo }

// A reply is only kept for a day, so several sends come between one wait and the next.
type Sends = List<Send> where 1 <= it.size <= 10
type Shifts = List<(Days, Sends)> where 1 <= it.size <= 8

data Recorded { day: Int, packer: Packer, units: Int, reply: Text }

test "each line of a parcel is counted once, whoever sends it, and however often or late" (
  shifts: Shifts,
) {
  set_time_limit(5m)
  with_server(() => {
    (ann, sam) = (add_person("ann"), add_person("sam", "staff").client)
    product_id = new_product("train", 9)
    item = Item { product_id, quantity: 100, promised_on: 671 }
    sales = List.filled_by(2, _ => place(ann, [item, item]))

    var today = 0, parcels = Map<(Int, Int, Int), Recorded>()
    for (days_later, sends) in shifts {
      today += days_later

      // Each day begins a minute later than the last, so a reply from the day before has expired.
      if days_later > 0 { begin_day(today, after: 10h + 1m * today) }

      for Send { packer, order, line, box, units } in sends {
        by = if packer is :sam { sam } else { staff() }
        reply = send_units(order, line, units, key: "box {box}", by)
        first = parcels.get((order, line, box)) else {
          expect reply.status() == 201
          parcels[(order, line, box)] = Recorded { day: today, packer, units, reply: reply.body }
          continue
        }

        if (first.day, first.packer) != (today, packer) {
          expect reply.status() == 409 and reply.text_at("code") == "already_done"
        } else if first.units != units {
          expect reply.status() == 409 and reply.text_at("code") == "key_reused"
        } else {
          expect reply.status() == 201 and reply.body == first.reply
        }
      }
    }

    for sale in sales {
      for line in 1..=2 {
        sent = parcels
          .map((at, first) => if (at.0, at.1) == (sale.id, line) { first.units } else { 0 })
          .sum()
        expect sale.cancel(line).int_at("lines.{line - 1}.refunded_cents") == (100 - sent) * 250
      }
    }
  })
}
