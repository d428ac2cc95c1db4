# Consent to Late Orders

A retailer's backorder service, as an HTTP API on Postgres. When a buyer moves a product's expected
date, each order line that it makes late gets a notice. Silence accepts a short first delay, and any
other needs a yes. A line whose consent runs out is canceled, and its refund falls due. The service
sends no mail and moves no money: it keeps the notices and the refunds for the shop to act on.
NOTES.md has the rules and the open questions.

## Running it
`stet build` writes tmp/main. It needs Postgres 14 or later, and makes its own tables. Several copies
can share one database.

    export ADMIN_TOKEN=$(openssl rand -hex 16)
    kit/bin/with-database tmp/main &    # on a development database, unless DATABASE_URL is set

| Setting | Meaning |
|-|-|
| `DATABASE_URL` | The Postgres database |
| `ADMIN_TOKEN` | The first staff account's token, of at least 16 bytes |
| `SHOP_ZONE` | The time zone in which days end, such as America/Chicago. The default is UTC |
| `SHORT_DELAY_DAYS` | The longest first delay that silence accepts. The default is 30 |
| `HOST`, `PORT`, `HOSTS` | Where it listens (127.0.0.1:8080), and the names that it answers to |

Once it's up, this takes an order through a long delay, a yes, a shipment and a refund:

    api() { curl -s -X "$2" "127.0.0.1:8080$3" -H "Authorization: Bearer $1" "${@:4}"; echo; }
    day() { date -u -d "+$1 days" +%F; }

    api $ADMIN_TOKEN POST /accounts --json '{"name": "Ann", "role": "customer"}'
    ANN=$(api $ADMIN_TOKEN POST /accounts/2/token | cut -d '"' -f 4)
    api $ADMIN_TOKEN POST /products --json '{"sku": "train", "expected_on": "'$(day 5)'"}'
    api $ADMIN_TOKEN POST /orders --json '{"customer_id": 2, "reference": "A-1", "lines": [
      {"product_id": 1, "quantity": 3, "unit_cents": 2500, "promised_on": "'$(day 5)'"}]}'

    api $ADMIN_TOKEN PUT /products/1/expected-date --json '{"expected_on": "'$(day 60)'"}'
    sleep 2; api $ANN GET /notices
    api $ANN POST /notices/1/accept
    api $ADMIN_TOKEN POST /orders/1/lines/1/shipments --json '{"units": 1}' -H 'Idempotency-Key: box-1'
    api $ANN POST /orders/1/lines/1/cancel
    api $ADMIN_TOKEN GET /worklists/refund-today

## Routes
Staff may do all that a buyer does. A customer only reaches their own orders, notices and refunds.

| Route | Who | What it takes or does |
|-|-|-|
| `POST /accounts` | staff | `name`, and a `role` of `customer`, `buyer` or `staff` |
| `POST /accounts/:id/token` | staff | Returns a new token, and ends the last |
| `GET /products`, `POST /products` | buyer | `sku`, `expected_on` |
| `PUT /products/:id/expected-date` | buyer | `expected_on`. The notices follow in the background |
| `POST /orders` | staff | `customer_id`, a unique `reference`, and `lines` as above |
| `GET /orders?reference=`, `GET /orders/:id` | customer, staff | |
| `GET /notices?order_id=` | customer, staff | Each is `needs_answer` (with `answer_by`), `accepted` or `closed` |
| `POST /notices/:id/accept` | customer | Says yes to that notice's date |
| `PUT /orders/:id/lines/:n/gift` | customer | Ties line n to the gift in `line`. `DELETE` unties it |
| `POST /orders/:id/lines/:n/cancel` | customer, staff | Cancels the line and its accessories |
| `POST /orders/:id/lines/:n/shipments` | staff | `units`. Record it first, and send the parcel only on a 201 |
| `GET /refunds?order_id=` | customer, staff | |
| `PUT /refunds/:id/payment` | staff | The payment's `reference` |
| `GET /worklists/may-ship?product_id=` | staff | Earliest deadline first |
| `GET /worklists/needs-answer?product_id=` | staff | Earliest deadline first |
| `GET /worklists/refund-today` | staff | Every unpaid refund, oldest first |
| `GET /healthz` | anyone | |

A list has up to 100 `items`. Pass its `next` as `?after=` for more. A write that's repeated with the
same `Idempotency-Key` header is done once, and a shipment has to have one. A refusal has an `error`,
and an action on a line gets 409 with one of these as its `code`: `line_closed`, `consent_ran_out`,
`notice_replaced`, `too_many_units`, `waits_for_gift`, `gift_not_delayed` or `chained_tie`.

## What's proved, and what's tested
**Proved,** of the functions that work out each change to an order (src/consent.stet and
src/backorder.stet), given its lines and today's date:
- Nothing ships after its accepted date, beyond its quantity, or before its gift.
- Silence moves that date only at a line's first notice, and only by a short delay.
- A yes counts only for the line's latest notice, and moves no date beyond that notice's. A question
  never changes its date without a new notice. A tie only gives an accessory its gift's accepted date.
- A line that may still ship can be canceled. That refunds the price of exactly its unshipped units
  and those of its accessories, and changes no other line.
- Bringing an order up to date cancels exactly the lines that have run out, and their accessories.
- A line that's canceled or fully shipped never changes again.

**Checked by the database at each commit:** no shipment is dated after its line's accepted date, each
later accepted date has a record of consent, a line's shipments add up, a canceled line has one exact
refund, and no accessory stays open once its gift is canceled.

**Only tested:** loading, locking and saving an order, finding today's date and the notice that a yes
names, running the background review on time, who may see and do what, the worklists, and recording
payments. The tests compare the server with a plain model, and try races, crashes and two real copies.
On four cores, a slip that touched 100,000 orders was answered in a second, and had all its notices
within 40.
