# Consent to Late Orders

This is a backorder service for a shop whose shipping dates slip. It keeps track of how long each customer
has agreed to wait, refuses to ship anything later than that, and cancels and refunds what they haven't
agreed to wait for. It's an HTTP API that keeps its data in Postgres. It sends no mail and moves no money,
so it gives staff lists of the messages to send, the goods to ship and the refunds to pay.

## How it works
An order is made of **lines**. Each is for some units of one product, and is **open** until they've all
shipped or it's canceled. A line's **accepted date** is the last day on which it may ship. At first that's
the date that the shop promised.

The shop's **buyers** keep the date on which each product is expected. When that slips past an open line's
accepted date, the line gets a **notice** of the new date. Staff **mark** the notice as sent, and then
write to the customer. A notice is **live** until it's accepted or closed, and it can be accepted in two ways:
- **Silence** accepts a line's first delay if that's short, which is up to 30 days after the promised date
  unless the shop sets another number. Such a notice is *pending* until it's marked, and marking accepts it.
- Any other delay needs the customer's **yes**. Marking its notice gives them up to a week of **time to
  answer**. A customer can also say yes for a whole order at once.

An open line that's past its accepted date is **on hold**, and can't ship. Once any time to answer has
passed too, it **runs out**. A background **review** then cancels it, and its refund falls due. The last day
before it runs out is its **deadline**.

A customer can **tie** a line to a delayed one in the same order, such as a track to a train. The first is
then an **accessory**, and the second is its **gift**. The accessory doesn't ship before the gift's first
unit, may wait as long as the gift may, and is canceled or runs out with it. Untying it takes that wait back,
to the later of a week from then and its **own date**, which is the latest that was promised or accepted for
that line itself. Shipping a gift's last unit unties its accessories too, unless they have a live, sent notice.

NOTES.md has the rules that must always hold, the finer rules and the known limits.

## Running it
The program needs Postgres 14 or later, and makes its own tables. Several copies can share one database,
but stop the older ones before an upgrade. This builds it, and starts it on a development database unless
`DATABASE_URL` is set:

    stet build
    export ADMIN_TOKEN=$(openssl rand -hex 16)
    kit/bin/with-database tmp/main &

| Setting | Meaning |
|-|-|
| `DATABASE_URL` | The Postgres database |
| `ADMIN_TOKEN` | The first staff account's token, of at least 16 bytes. To replace it, change this and restart |
| `SHOP_ZONE` | The time zone in which days end, such as America/Chicago. The default is UTC |
| `SHORT_DELAY_DAYS` | The longest first delay that silence accepts, from 0 up. The default is 30 |
| `HOST`, `PORT`, `HOSTS` | Where it listens (127.0.0.1:8080), and the names that it answers to |

If a setting is wrong, the program names it and exits with status 2.

### An example
This takes one order through a long delay, and needs a new database. It first defines two helpers, and
waits for the server. Staff then add a customer called Ann, give her a token, and enter her order for three
trains at $25 each, which are promised in five days.

    api() { curl -s -X "$2" "127.0.0.1:8080$3" -H "Authorization: Bearer $1" "${@:4}"; echo; }
    day() { date -u -d "+$1 days" +%F; }
    until curl -sfo /dev/null 127.0.0.1:8080/healthz; do sleep 1; done

    api $ADMIN_TOKEN POST /accounts --json '{"name": "Ann", "role": "customer"}'
    ANN=$(api $ADMIN_TOKEN POST /accounts/2/token | cut -d '"' -f 4)
    api $ADMIN_TOKEN POST /products --json '{"sku": "train", "expected_on": "'$(day 5)'"}'
    api $ADMIN_TOKEN POST /orders --json '{"customer_id": 2, "reference": "A-1", "lines": [
      {"product_id": 1, "quantity": 3, "unit_cents": 2500, "promised_on": "'$(day 5)'"}]}'

The trains slip to 60 days from now, which is too long for silence. The notice turns up on the list to
send, and staff mark it. Ann reads it and says yes, so her line may now ship until that day.

    api $ADMIN_TOKEN PUT /products/1/expected-date --json '{"expected_on": "'$(day 60)'"}'
    sleep 2; api $ADMIN_TOKEN GET /worklists/to-send
    api $ADMIN_TOKEN PUT /notices/1/sent
    api $ANN GET /notices
    api $ANN POST /notices/1/accept

Staff ship one train, and Ann cancels the other two. The last reply lists her refund of 5,000 cents.

    api $ADMIN_TOKEN POST /orders/1/lines/1/shipments --json '{"units": 1}' -H 'Idempotency-Key: box-1'
    api $ANN POST /orders/1/lines/1/cancel
    api $ADMIN_TOKEN GET /worklists/refund-today

### After restoring a backup
A restored database would give out the ids of the notices that it lost again, so a yes to an old message
could accept another delay. Stop every copy before you restore, and run this before you start any:

    select setval('notice_id_seq', greatest(last_value, (extract(epoch from now()) * 100000)::bigint))
    from notice_id_seq;

Do that after every restore, even of the same backup. It moves the ids on by the database's clock, which
has to be right, so you needn't know the last one that was given out. Ids then have 15 digits, and a lost
notice's link gets 404. All else since the backup is lost too, so record its shipments and payments again,
and replace any token that had been replaced.

## Routes
Each caller sends their token as a bearer token. Staff may do all that a buyer does, and a customer only
reaches their own orders, notices and refunds.

| Route | Who | What it takes or does |
|-|-|-|
| `POST /accounts` | staff | `name`, and a `role` of `customer`, `buyer` or `staff` |
| `POST /accounts/:id/token` | staff | Returns a new token, and ends the last. Account 1's can't be replaced here |
| `GET /products`, `POST /products` | buyer | `sku`, `expected_on` |
| `PUT /products/:id/expected-date` | buyer | `expected_on`. The notices follow in the background |
| `POST /orders` | staff | `customer_id`, a unique `reference`, and `lines` as in the example |
| `GET /orders?reference=`, `GET /orders/:id` | customer, staff | |
| `GET /notices?order_id=` | customer, staff | Each is `pending`, `needs_answer` (with `answer_by`), `accepted` or `closed` |
| `PUT /notices/:id/sent` | staff | Sets its `sent_on`, once. Mark it first, and write to the customer only on a 200 |
| `POST /notices/:id/accept` | customer | Says yes to that notice's date |
| `POST /notices/:id/accept-order` | customer | Says yes to that notice, and to the order's other live ones that are sent and no newer. Returns the order, with their ids in `accepted_notices`, lowest first |
| `PUT /orders/:id/lines/:n/gift` | customer | Ties line n to the gift in `line`. `DELETE` unties it, and takes back the wait |
| `POST /orders/:id/lines/:n/cancel` | customer, staff | Cancels the line and its accessories |
| `POST /orders/:id/lines/:n/shipments` | staff | `units`. Record it first, and send the parcel only on a 201. |
| `GET /refunds?order_id=` | customer, staff | |
| `PUT /refunds/:id/payment` | staff | The payment's `reference` |
| `GET /worklists/to-send?product_id=` | staff | The live notices that aren't marked, earliest deadline first |
| `GET /worklists/may-ship?product_id=` | staff | Earliest `ship_by` first |
| `GET /worklists/needs-answer?product_id=` | staff | Earliest deadline first |
| `GET /worklists/refund-today` | staff | Every unpaid refund, oldest first |
| `GET /healthz` | anyone | |

Each open line of an order has its `deadline`, and so does each item of to-send, may-ship and needs-answer.
That's the later of its `accepted_through` and its time to answer, or its open gift's deadline if that's
earlier. A notice's `answer_by` is its line's deadline. An item of may-ship also has a `ship_by`, which is
the earlier of its deadline and its accepted date. Equal dates are listed by order, and then by line.

An item of to-send is a notice, with `customer_id`, `customer_name`, the order's `reference`, `sku`, the
unshipped `units` and `deadline`. Marking can move `answer_by`, so send the one in the mark's reply.

A "Wait for everything" button should call accept-order on the notice that its message is about. That
leaves out any other notice that's unsent, and any newer delay. So before you tell the customer that
everything will wait, check the reply for an open line whose product's `expected_on` is after its
`accepted_through`.

A list has up to 100 `items`. Pass its `next` as `?after=` for more. Staff who read on through
`/notices` from their last `next` miss none, though they may see one twice. Other lists, including
to-send, can gain an item behind a `next`, so start those from the top each time.

### Repeating a request
A write that its caller repeats within a day, with the same `Idempotency-Key` header, is done once and
gets the first reply. A different request under that key gets 409 `key_reused`.

A shipment has to have a key, so give each parcel its own, and send it for each line in that parcel. It
can be used once on each line, in one order or several, and doesn't clash with a key on another route.
A different request with that key on the same line gets `key_reused`.

These repeats don't get the first reply:
- A shipment that's sent again after a day, or by other staff, gets 409 `already_done`. So does one that
  was recorded by a version in which a key could only cover one line. It's never counted again.
- Any other write is done again if it's repeated after a day, or by another caller.
- A request that was refused is judged afresh, and may now succeed.
- `POST /accounts/:id/token` makes a new token each time, and ends the last.

### Refusals
A write gets 400 and changes nothing if its body has a field that it doesn't take. So one that takes no
body, such as a cancel or a yes, needs that to be empty or `{}`. A refusal has an `error` in words, and
these have a `code` too:

| Status | Code | Meaning |
|-|-|-|
| 400 | `unknown_customer` | The order's `customer_id` isn't a customer's account |
| 400 | `unknown_product` | One of the order's products doesn't exist |
| 400 | `date_passed` | A promised or an expected date is before today |
| 400 | `key_required` | The shipment has no `Idempotency-Key` |
| 400 | `odd_key` | The `Idempotency-Key` can't be used, as when it's blank |
| 409 | `reference_taken` | Another order has that reference |
| 409 | `sku_taken` | Another product has that SKU |
| 409 | `token_is_setting` | Account 1's token can only be replaced by changing `ADMIN_TOKEN` |
| 409 | `already_paid` | The refund's payment was recorded with another reference |
| 409 | `key_reused` | The key was used for a different request |
| 409 | `already_done` | That shipment has been recorded |
| 409 | `consent_ran_out` | The line, or the gift that's named, has run out |
| 409 | `line_closed` | It has fully shipped, or was canceled for another reason |
| 409 | `on_hold` | The line can't ship, since it's past its accepted date |
| 409 | `waits_for_gift` | None of its gift has shipped yet |
| 409 | `too_many_units` | It has fewer units left to ship |
| 409 | `notice_replaced` | The yes is to a notice that isn't its line's latest |
| 409 | `nothing_to_send` | The notice can't be marked, since it's accepted or closed, or its line has run out |
| 409 | `chained_tie` | The tie would make a line both a gift and an accessory |
| 409 | `gift_not_delayed` | The gift has never had a notice |

## What's proved, and what's tested
`stet prove` checks the proofs, and `stet test --scripts` runs the tests.

**These rules are proved** of the functions that work out each change to an order, in src/consent.stet and
src/backorder.stet with its parts. They're given the order's lines, its products' dates, today's date and
the shop's limit on a short delay.
- Nothing ships after its accepted date, beyond its quantity or before its gift's first unit.
- Each new delay gets exactly one notice, whose date never changes. Silence only accepts a short first
  delay, and only when its notice is the line's first to be marked.
- A yes has to name its line's latest notice, and moves no date past the one in that notice. A yes for the
  whole order accepts exactly the live notices that NOTES.md says, and gives each line only its own
  notice's date or its gift's.
- Marking, tying, untying and a gift's last unit give exactly the dates and the time to answer that
  NOTES.md says. Only tying or untying a line can bring its accepted date or its deadline forward.
- Canceling refunds the price of exactly the unshipped units of the line and its accessories.
- A review cancels exactly the lines that are past their deadline, and leaves none open over 7 days past its
  accepted date, so long as today's date never goes back. A line that's waiting for a late review already
  shows as on hold, and any action on it but a mark is refused for having run out.
- Until an open line runs out, it can be canceled or untied, and a yes to its latest notice is taken.
  A shipment, a mark or a tie is taken exactly when the rules here and in NOTES.md allow it.
- What was bought never changes, and nor does a line that's canceled or fully shipped.

These are about calls that don't panic. A call can only panic if a line's gift or product isn't found, which
foreign keys rule out, or if a line has 2^63 notices.

It's also proved that src/ledger.stet asks for an order's lock before it reads the lines, judges each action
on the order once that's up to date, and passes the result on to be saved, with a key for each shipment. It
only makes a yes, a tie or an untie with access to one customer's orders, and a mark with access to them all.
The proofs stop there, so they don't cover what any SQL statement reads or writes.

**The database checks** at each commit that no shipment is late or counted twice, that each accepted date
has a matching consent, and that each canceled line has one exact refund. src/database/rules.stet lists all
that it checks. It takes the server's word for today's date and for which delays are short, and it doesn't
stop another program from deleting a record and adding a new one.

**All the rest is only tested.** That includes:
- Who may see and do what, reading each request, and which code a refusal is sent with.
- Loading, locking and saving an order, and finding the dates, the limit and the notices that the proved
  functions are given, including which notices are newer.
- What the replies and worklists show. Notices and worklists work out their deadlines in SQL, so the proofs
  don't cover the `answer_by` that's sent.
- Repeated requests, paging, payments, running the review on time, upgrades, and the statement for a restore.

The tests compare the server with a plain model of several orders that share products. They check that
outsiders get the same replies with and without a customer's order, apart from the gaps in ids. They also try
generated requests, races, crashes and two real copies.

## Speed
On four cores, a slip that touched 100,000 orders was answered in about a second, and had all its
notices in 40 to 65 seconds. That has taken up to about 200 on a larger database or a busy machine. One
product or customer takes about 280 new orders a second. A yes for a whole order of 200 late lines, with
199 of them tied to the first, takes about 0.4 seconds. So does the gift's last unit, if that unties
them all and each needs a notice.
