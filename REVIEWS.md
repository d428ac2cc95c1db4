# Reviews

## 2027-01-09, of 2d4a9b5
One small bug, in what a reply shows. I saw no wrong date, refund or shipment, and no lost data.
Days count from day 0. Unless it says otherwise, a line has its own product and is promised for day 5.

### What I tried
All of it was on the built program and Postgres. Days were passed by moving the stored dates back.
- About 18,000 random actions on 240 orders, over 45 days or more, against a model written from NOTES.md.
  Every line, notice, worklist, refund and `accepted_notices` agreed.
- 16 callers at once on two copies, one of which was killed three times. There was no 500, no late line
  without its notice, and no notice listed as accepted twice. A reader who paged saw all 20,233 notices.
- Strangers and each role, repeated keys, odd text and cursors, dates up to 9999-12-31, and five time
  zones, including two whose clocks change at midnight.
- One slip over 60,000 orders. It was answered in 3 seconds and had its notices in 97, and 69,000 refunds
  then took 2 minutes. No page that I timed took over 0.1 seconds.

I didn't try an upgrade from an older build.

### Bugs
1. **An accessory that has run out with its gift still shows as `open`.** Minor.
   - *Input:* with `SHOP_ZONE` unset, and after 10:00 UTC, enter an order with line 1 promised for today
     and line 2 for day 20. Slip line 1 to day 60, and tie line 2 to it. Restart with
     `SHOP_ZONE=Pacific/Kiritimati`, where it's already day 1, and get the order. The zone is only a way
     to make the review late, as a backlog after midnight also does.
   - *Right answer:* both lines are `on_hold`. NOTES.md says that a line runs out after its open gift's
     last day, and that "a line that has run out shows as `on_hold` until the background review cancels it".
   - *What it did:* line 1 is `on_hold`, but line 2 is `open` and accepted through day 20, with a `deadline`
     of yesterday. Canceling line 2 gets 409 `line_closed`, "the line has shipped or been canceled", while
     the order shows neither, and it has no refund yet.

### For the owner to decide
Each of these follows the ticket or NOTES.md, or is left open by them, but could hurt someone. I saw each.
1. **"Wait for everything" can accept a date that the customer was never sent, for good.** A buyer mistypes
   line 1's date as day 3,700, and nobody sends that notice. Line 2 slips to day 20, and the customer uses
   its button. Line 1 is now accepted through day 3,700, by `yes`. Correcting the date doesn't undo that, and
   a later slip to day 200 makes no notice. The ticket does say "sent or not". Should each message list
   every date that its button accepts?
2. **The button in the last message may not cover everything** (NOTES.md's open question). Line 1, promised
   for day 10, slips to day 60, and then line 2 does. To-send lists line 2 first, so staff who work down it
   send line 1's message last. Its button gets 200 and accepts only line 1, and line 2 is canceled after
   day 7. So this can happen in ordinary use, and not only with an old message.
3. **The button stops working once its own line is closed.** Line 1 slips to day 60 and then line 2 to day
   40, and both are sent. The customer cancels line 2, and then uses its button for the rest. That gets 409
   `line_closed`, as the ticket asks, and line 1 is canceled after day 7.
4. **A line that the button leaves out may look fine in the reply.** Line 1 slips to day 60, and then line 2
   to day 20, so its notice is `pending`. Line 1's button leaves line 2 `open` with no `asked_through`, and
   it's canceled after day 5 unless staff mark it. NOTES.md tells the shop to check the reply, but the only
   sign there is that the product's `expected_on` is after `accepted_through`.
5. **An accessory's yes or time to answer doesn't save it from its gift.** Line 2 slips to day 50 and then
   line 1 to day 60, and line 2 is tied to line 1. Line 2's button accepts day 50, but both lines are
   canceled after day 5. Likewise, marking only an accessory's notice leaves its `answer_by` at day 5.
6. **A retried shipment gets 201 after its accepted date.** A unit was recorded on day 0, and its key was
   sent again on day 6, while the reply was still kept. That got 201, though the line had been canceled.
   A reply is kept for a day, so a packer who retries the next morning is told to send a parcel late.
7. **A cancel ignores its body.** Sending `{"units": 1}` cancels all 3 of a line's units, for good. Routes
   that take a body refuse a field that they don't know.
8. **Two repeats don't get "the first reply" that README.md promises for an `Idempotency-Key`.** A repeated
   `POST /accounts/:id/token` makes a second token and ends the first. A request that was refused is judged
   afresh, so a tie that got 409 later got 200 with the same key. Both look right, but README.md omits them.

NOTES.md's known limits aren't repeated here, since the owner has decided them.

## 2027-01-09, a second look, of 81da173
The code is the same as above, so I looked where that review didn't. I found one more small bug, and no
wrong date, refund or shipment short of restoring a backup. Days and lines are as above.

### What I tried
All of it was on built programs and Postgres. Apart from the midnight, days were passed as above.
- **Upgrades,** from the builds of 76f8f34, 9079af0, ff84d3b and b671d9f, directly and through each in turn,
  with random actions before and after. No date, status or refund moved, nothing got a 500, and the three
  lists of lines and notices matched the orders. Upgrading 100,000 tied orders took 7 seconds. The first
  three of those builds refuse the upgraded database.
- **A real midnight,** in Asia/Bangkok, with 3,000 shipments, yeses, marks and cancels across it on two
  copies. All that began after it were refused, as was a shipment that waited past it for a lock.
- **A failing database:** 1,220 lost replies to commits, three outages and a copy that froze three times.
  Callers retried with their keys. Each order, parcel and yes counted once, and no notice was missed.
- **Size.** A slip over 500,000 orders was answered in 9 to 12 seconds, and issued about 900 notices a
  second. 200 orders of 200 lines had their notices in 9 seconds, and their refunds in 13. The slowest
  page that I timed took half a second.
- A restored backup, an order left locked, a replaced token on another copy, and odd keys, numbers, query
  strings and settings.

### Bugs
1. **A parcel that holds two lines can't be recorded under its key.** Minor, but it's how a gift and its
   accessory would usually leave.
   - *Input:* line 1 slips to day 20, its notice is marked, and line 2 is tied to it. One packer sends
     `POST /orders/1/lines/1/shipments` and then `POST /orders/1/lines/2/shipments`, each with `{"units": 3}`
     and `Idempotency-Key: box-1`. Two lines with no tie do the same.
   - *Right answer:* 201 for both. README.md says to "give each parcel a key of its own", and only that
     "a line never takes the same one twice". Line 2 has never had that key.
   - *What it did:* line 1 got 201, and line 2 got 409 `key_reused`, which isn't among README.md's codes for
     an action on a line. Another staff account gets 201 for such a request. The packer is told to send
     "only on a 201", but line 1 is now shipped for good. If the parcel leaves anyway, line 2 is refunded
     when it runs out. A key for each line of the parcel avoids it.

### For the owner to decide
I saw each of these. None is in the list above.
1. **After a backup is restored, an old message can approve a newer delay,** against rule 3. Take a backup,
   slip a line to day 40, and send that notice, whose id is 1. Restore, and slip it to day 200. The new
   notice gets id 1 too, so the yes to the day 40 message gets 200 and accepts day 200. It needs the id to
   go to the same customer again. README.md says nothing of restoring. Should it say to move the ids on
   first, or should a yes also name its date?
2. **A yes can get 200 and count for nothing.** A line slips to day 60, and that's sent. A buyer mistypes day
   2, the customer says yes and gets 200, and the buyer puts day 60 back. The line is asked about day 60
   afresh, and is canceled after day 7 unless the customer says yes again. NOTES.md allows it, but the
   customer has been told that their answer was taken.
3. **Better news voids a yes.** A line slips to day 60, and that's sent. The date improves to day 55. The
   customer's timely yes to day 60 gets `notice_replaced`, and without another the line is canceled after
   day 7. The yes is also refused if a typo is corrected back to day 60. Should a yes cover any earlier date?
4. **An accessory goes on waiting once its gift has arrived.** Line 2, promised for day 10, is tied to a gift
   that's accepted through day 200. The gift comes early, and all of it ships on day 6. Line 2 then slips to
   day 150. It gets no notice, and ships on day 150. Should the tie's wait end when the gift ships?
5. **A line can be canceled with no notice at all.** If nobody ships it or moves its date, it's on neither
   to-send nor needs-answer, and it's refunded on day 6. NOTES.md says so, but one buyer who's a day late
   with a slip loses every order that was due, and nothing on to-send tells those customers.
6. **A shipment that's recorded by mistake can't be undone.** Once all of a line's units are recorded, even
   staff get `line_closed` for a cancel. So a parcel that never left can't be refunded here.
7. **An empty or misspelled filter lists everything.** `GET /orders?reference=` gives staff every order, and
   `/worklists/may-ship?productid=2` gives every product's lines. A script that takes the first item then
   acts on the wrong order.
8. **A very large slip can hold up other callers.** While one over 500,000 orders ran, 60 new orders for its
   product waited, as NOTES.md says. But a caller who had nothing to do with that product waited 11 seconds too.
9. **`/healthz` says `ok` while the database can't be reached,** and other routes get 503. That may suit a
   restart check, but it won't warn anyone that notices and refunds have stopped.
