# Consent to Late Orders

A retailer's backorder service, as an HTTP API on Postgres. When a buyer moves a product's expected
date, each order line that it makes late gets a notice. Silence accepts a short first delay once staff
mark its notice as sent. Any other needs a yes, and marking it gives the customer up to a week to answer.
A line that runs out is canceled, and its refund falls due. The service sends no mail and moves no
money: it keeps the notices and the refunds for the shop to act on.
NOTES.md has the open questions, the rules and the known limits.

## Running it
`stet build` writes tmp/main. It needs Postgres 14 or later, and makes its own tables. Several copies
can share one database, but stop the older ones before an upgrade.

    export ADMIN_TOKEN=$(openssl rand -hex 16)
    kit/bin/with-database tmp/main &    # on a development database, unless DATABASE_URL is set

| Setting | Meaning |
|-|-|
| `DATABASE_URL` | The Postgres database |
| `ADMIN_TOKEN` | The first staff account's token, of at least 16 bytes. To replace it, change this and restart |
| `SHOP_ZONE` | The time zone in which days end, such as America/Chicago. The default is UTC |
| `SHORT_DELAY_DAYS` | The longest first delay that silence accepts. The default is 30 |
| `HOST`, `PORT`, `HOSTS` | Where it listens (127.0.0.1:8080), and the names that it answers to |

Once it's up, this takes an order through a long delay, its notice, a yes, a shipment and a refund:

    api() { curl -s -X "$2" "127.0.0.1:8080$3" -H "Authorization: Bearer $1" "${@:4}"; echo; }
    day() { date -u -d "+$1 days" +%F; }

    api $ADMIN_TOKEN POST /accounts --json '{"name": "Ann", "role": "customer"}'
    ANN=$(api $ADMIN_TOKEN POST /accounts/2/token | cut -d '"' -f 4)
    api $ADMIN_TOKEN POST /products --json '{"sku": "train", "expected_on": "'$(day 5)'"}'
    api $ADMIN_TOKEN POST /orders --json '{"customer_id": 2, "reference": "A-1", "lines": [
      {"product_id": 1, "quantity": 3, "unit_cents": 2500, "promised_on": "'$(day 5)'"}]}'

    api $ADMIN_TOKEN PUT /products/1/expected-date --json '{"expected_on": "'$(day 60)'"}'
    sleep 2; api $ADMIN_TOKEN GET /worklists/to-send
    api $ADMIN_TOKEN PUT /notices/1/sent
    api $ANN GET /notices
    api $ANN POST /notices/1/accept
    api $ADMIN_TOKEN POST /orders/1/lines/1/shipments --json '{"units": 1}' -H 'Idempotency-Key: box-1'
    api $ANN POST /orders/1/lines/1/cancel
    api $ADMIN_TOKEN GET /worklists/refund-today

### After restoring a backup
A restored database would give out the ids of the notices that it lost again, so a yes to an old message
could accept another delay. Stop every copy before you restore, and run this before you start any:

    select setval('notice_id_seq', greatest(last_value, (extract(epoch from now()) * 100000)::bigint))
    from notice_id_seq;

Do that after every restore, even of the same backup. It moves the ids on by the database's clock, which
has to be right, so you needn't know the last one that was given out. Ids then have 15 digits, and a lost
notice's link gets 404. All else since the backup is lost too, so record its shipments and payments again,
and replace any token that had been replaced.

## Routes
Staff may do all that a buyer does. A customer only reaches their own orders, notices and refunds.

| Route | Who | What it takes or does |
|-|-|-|
| `POST /accounts` | staff | `name`, and a `role` of `customer`, `buyer` or `staff` |
| `POST /accounts/:id/token` | staff | Returns a new token, and ends the last. Account 1 gets 409, since its token is `ADMIN_TOKEN` |
| `GET /products`, `POST /products` | buyer | `sku`, `expected_on` |
| `PUT /products/:id/expected-date` | buyer | `expected_on`. The notices follow in the background |
| `POST /orders` | staff | `customer_id`, a unique `reference`, and `lines` as above |
| `GET /orders?reference=`, `GET /orders/:id` | customer, staff | |
| `GET /notices?order_id=` | customer, staff | Each is `pending`, `needs_answer` (with `answer_by`), `accepted` or `closed` |
| `PUT /notices/:id/sent` | staff | Sets its `sent_on`, once. Mark it first, and write to the customer only on a 200 |
| `POST /notices/:id/accept` | customer | Says yes to that notice's date |
| `POST /notices/:id/accept-order` | customer | Says yes to that notice, and to the order's other live ones that are sent and no newer. Returns the order, with their ids in `accepted_notices`, lowest first |
| `PUT /orders/:id/lines/:n/gift` | customer | Ties line n to the gift in `line`. `DELETE` unties it, and takes back the wait |
| `POST /orders/:id/lines/:n/cancel` | customer, staff | Cancels the line and its accessories |
| `POST /orders/:id/lines/:n/shipments` | staff | `units`. Record it first, and send the parcel only on a 201. A gift's last unit unties its accessories (NOTES.md) |
| `GET /refunds?order_id=` | customer, staff | |
| `PUT /refunds/:id/payment` | staff | The payment's `reference` |
| `GET /worklists/to-send?product_id=` | staff | The live notices that aren't marked, earliest deadline first |
| `GET /worklists/may-ship?product_id=` | staff | Earliest `ship_by` first |
| `GET /worklists/needs-answer?product_id=` | staff | Earliest deadline first |
| `GET /worklists/refund-today` | staff | Every unpaid refund, oldest first |
| `GET /healthz` | anyone | |

Each open line of an order, and each item of to-send, may-ship and needs-answer, has a `deadline`, after
which it runs out. That's the later of its `accepted_through` and its time to answer (NOTES.md), or its
open gift's deadline if that's earlier. A notice's `answer_by` is its line's deadline. Once a line is past
its `accepted_through`, it's `on_hold` and can't ship, so may-ship has a `ship_by`, which is the earlier
of the two. Equal dates are listed by order, and then by line.

An item of to-send is a notice, with `customer_id`, `customer_name`, the order's `reference`, `sku`, the
unshipped `units` and `deadline`. Marking can move `answer_by`, so send the one in the mark's reply.

A "Wait for everything" button should call accept-order on the notice that its message is about. That
also covers the notices that are marked as sent, and were issued before that one or together with it. It
leaves out any unsent notice and any newer delay. So before you tell the customer that everything will
wait, check the reply for an open line whose product's `expected_on` is after its `accepted_through`.

A list has up to 100 `items`. Pass its `next` as `?after=` for more. Staff who read on through
`/notices` from their last `next` miss none, though they may see one twice. Other lists, including
to-send, can gain an item behind a `next`, so start those from the top each time.

A write gets 400 and changes nothing if its body has a field that it doesn't take. So one that takes no
body, such as a cancel or a yes, needs that to be empty or `{}`.

A write that its caller repeats within a day, with the same `Idempotency-Key` header, is done once and
gets the first reply. A different request under that key gets 409 `key_reused`.

A shipment has to have a key, so give each parcel its own, and send it for each line in that parcel. It
can be used once on each line, in one order or several, and doesn't clash with a key on another route.
A different request with that key on the same line gets `key_reused`.

These repeats don't get the first reply:
- A shipment that's sent again after a day, or by other staff, gets 409 `already_done`. So does one that
  was recorded by a version in which a key could only cover one line. It's never counted again.
- Any other write is done again if it's repeated after a day, or by another caller.
- A request that was refused is judged afresh, and may now succeed.
- `POST /accounts/:id/token` makes a new token each time, and ends the last.

A refusal has an `error`, and an action on a line or a notice gets 409 with one of these as its `code`:
`line_closed`, `consent_ran_out`, `on_hold`, `notice_replaced`, `nothing_to_send`, `too_many_units`,
`waits_for_gift`, `gift_not_delayed`, `chained_tie`, `already_done` or `key_reused`.

## What's proved, and what's tested
**Proved,** of the functions that work out each change to an order (src/consent.stet and
src/backorder.stet). They're given its lines, its products' dates, today's date and the shop's limit on a
short delay. Finding those and saving the result are only tested.

A notice is *live* until it's accepted or closed. A line *runs out* once its accepted date and any time to
answer have both passed. An accessory also runs out with its gift, whatever date or time it has itself.

- **Shipping.** Nothing ships after its accepted date, beyond its quantity, or before its gift's first
  unit. Any other shipment of an open line is taken, and counted on that line alone.
- **Notices.** Bringing an order up to date gives a line one notice if it has a new delay, and otherwise
  none. A short first delay's notice is pending, and any other needs a yes. Issuing it moves no date, and
  the date that it asks for never changes.
- **Silence.** A notice can be marked as sent exactly while it's live and unsent. Marking a pending one
  accepts it, for the line and its open accessories. Silence only accepts a line's first notice to be sent.
- **Time to answer.** Marking a notice that needs a yes gives the line and its open accessories exactly the
  time that NOTES.md says. An accessory that's tied later gets its gift's. Nothing shortens that time.
- **A yes** is taken exactly when its line is open and hasn't run out, and it names that line's latest
  notice. If the notice is live, its date is accepted for the line and its open accessories. No date moves
  past that one.
- **A yes for the whole order** is taken exactly when a yes to the notice that it names would be. Of
  the live notices, it accepts exactly that one and those that are sent and no newer, and lists their ids,
  lowest first. Each of those lines gets the date in its own notice. An open accessory then gets its gift's
  new date if that's later. No line gets any other date. Working out which notices are newer is only tested.
- **A tie** is made exactly when NOTES.md allows it, and lasts until that line is untied or tied again. It
  extends the accessory's accepted date to its gift's, and no further.
- **A gift's last unit** unties exactly those of its open accessories that have no live, sent notice, just
  as their customer would have. A shipment changes no other line.
- **Untying** a line, or moving its tie, gives exactly the date and `accepted_by` that NOTES.md says.
  Nothing else moves an accepted date back. The line keeps its *own date*, which is the latest that was
  promised or that was accepted from a notice of its own. Untying never makes it run out that day. Without
  a new consent, it doesn't ship after the later of its own date and a week from the untying.
- **Canceling.** An open line that hasn't run out can be canceled. That refunds the price of exactly its
  unshipped units and those of its accessories, and changes no other line.
- **Running out.** Bringing an order up to date cancels exactly the lines that have run out. After that, no
  open line is over 7 days past its accepted date, however often it has slipped. This assumes that today's
  date never goes back.
- **A line's deadline** is exactly its last day before it runs out. Only tying or untying that line can make
  it earlier, which includes the untying by its gift's last unit.
- **A late review.** A line that isn't yet shipped or canceled has the status `open` while it's within both
  its accepted date and its deadline, and otherwise `on_hold`. Past its deadline, any action on it but a
  mark is refused for having run out, whether that was alone or with its gift. That it's refused in the
  same way after the review is only tested.
- What was bought never changes, and nor does a line that's canceled or fully shipped.

These rules are about calls that don't panic. A call can only panic if a line's gift or product isn't
found, which foreign keys rule out, or if a line has 2^63 notices.

**Proved,** of the steps that src/ledger.stet takes around those functions:
- An action or a review asks for the order's lock before it reads the lines and today's date.
- An action is judged once the order is up to date, and the result is passed on to be saved. The order is
  then brought up to date again, which gives an untied line its notice. A yes for the whole order is
  handled in the same way, without that last step.
- A yes, a tie or an untie is only made with access to one customer's orders, and a mark only with access
  to all of them. Whether the caller should have that access is only tested.
- Every shipment comes with a key. Refusing a key that's been used on that line is only tested, and
  checked by the database.

These proofs stop where saving begins, so they don't cover the notices, marks, consents, shipments and
refunds that are written for a change.

**Checked by the database at each commit,** and not proved:
- No shipment is dated after its line's accepted date, and a line's shipments add up. No two of them
  have the same key.
- An accepted date is the promised one, or else matches the line's latest record of consent or of
  untying. A yes or silence has to match the line's latest notice while that's live, and a tie has to
  match the gift's accepted date. Silence also needs a notice that needs no yes, and is the line's first
  to be marked.
- A time to answer never moves back, or ends over 7 days after its line's accepted date.
- An open line's own date matches its records too. An accepted date only moves back when its tie ends or
  moves, and never past that own date.
- No update leaves an accessory's copy of its gift's last day out of step.
- A canceled line has one exact refund, and no accessory stays open once its gift is canceled.
- No update changes a line's terms, a closed line, a consent, a shipment or a paid refund. None changes
  a notice, except to set its `sent_on` once.

The database doesn't know the shop's settings, so it takes the server's word for today's date and for
which delays are short. Nor does it stop another program from deleting a record and adding a new one.

**Only tested:**
- That a route passes on the line, units, prices and dates that its caller sent, and refuses a body that
  it doesn't take.
- Loading, locking and saving an order, including that a notice shows the date that its yes accepts.
- Finding today's date, the products' dates, the shop's limit and the notice that a yes or a mark names.
- Finding each line's latest notice and which notices were issued together, and that a yes for the whole
  order leaves the customer's other orders alone.
- That marking a notice again gets 200, and which code a refusal is sent with.
- Finding the own dates and the deadlines of lines that were tied before an upgrade, and counting older
  notices as sent.
- That the statement for a restored backup moves the notices' ids on.
- Running the background review on time, and that a rush of orders doesn't keep other writes out.
- Who may see and do what, and that a replaced token stops working.
- What the replies and worklists show, that paging misses no notice, and
  recording payments. Notices and worklists work out their deadlines in SQL, so the proof about deadlines
  doesn't cover them. That includes the `answer_by` that's sent.

The tests compare the server with a plain model of several orders that share products, down to each
notice's dates and status. They check that outsiders get the same replies with and without a customer's
order, apart from the gaps in ids (NOTES.md). They also try generated requests, races, crashes and two
real copies.

On four cores, a slip that touched 100,000 orders was answered in about a second, and had all its
notices in 40 to 65 seconds. That has taken up to about 200 on a larger database or a busy machine. One
product or customer takes about 280 new orders a second. A yes for a whole order of 200 late lines, with
199 of them tied to the first, takes about 0.4 seconds. So does the gift's last unit, if that unties
them all and each needs a notice.
