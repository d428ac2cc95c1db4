# Reviews

## 2027-01-09, of 2d4a9b5
One small bug, in what a reply shows. I saw no wrong date, refund or shipment, and no lost data.
Days count from day 0. Unless it says otherwise, a line has its own product and is promised for day 5.

### What I tried
All of it was on the built program and Postgres. Days were passed by moving the stored dates back.
- About 18,000 random actions on 240 orders, over 45 days or more, against a model written from NOTES.md.
  Every line, notice, worklist, refund and `accepted_notices` agreed.
- 16 callers at once on two copies, one of which was killed three times. There was no 500, no late line
  without its notice, and no notice listed as accepted twice. A reader who paged saw all 20,233 notices.
- Strangers and each role, repeated keys, odd text and cursors, dates up to 9999-12-31, and five time
  zones, including two whose clocks change at midnight.
- One slip over 60,000 orders. It was answered in 3 seconds and had its notices in 97, and 69,000 refunds
  then took 2 minutes. No page that I timed took over 0.1 seconds.

I didn't try an upgrade from an older build.

### Bugs
1. **An accessory that has run out with its gift still shows as `open`.** Minor.
   - *Input:* with `SHOP_ZONE` unset, and after 10:00 UTC, enter an order with line 1 promised for today
     and line 2 for day 20. Slip line 1 to day 60, and tie line 2 to it. Restart with
     `SHOP_ZONE=Pacific/Kiritimati`, where it's already day 1, and get the order. The zone is only a way
     to make the review late, as a backlog after midnight also does.
   - *Right answer:* both lines are `on_hold`. NOTES.md says that a line runs out after its open gift's
     last day, and that "a line that has run out shows as `on_hold` until the background review cancels it".
   - *What it did:* line 1 is `on_hold`, but line 2 is `open` and accepted through day 20, with a `deadline`
     of yesterday. Canceling line 2 gets 409 `line_closed`, "the line has shipped or been canceled", while
     the order shows neither, and it has no refund yet.

### For the owner to decide
Each of these follows the ticket or NOTES.md, or is left open by them, but could hurt someone. I saw each.
1. **"Wait for everything" can accept a date that the customer was never sent, for good.** A buyer mistypes
   line 1's date as day 3,700, and nobody sends that notice. Line 2 slips to day 20, and the customer uses
   its button. Line 1 is now accepted through day 3,700, by `yes`. Correcting the date doesn't undo that, and
   a later slip to day 200 makes no notice. The ticket does say "sent or not". Should each message list
   every date that its button accepts?
2. **The button in the last message may not cover everything** (NOTES.md's open question). Line 1, promised
   for day 10, slips to day 60, and then line 2 does. To-send lists line 2 first, so staff who work down it
   send line 1's message last. Its button gets 200 and accepts only line 1, and line 2 is canceled after
   day 7. So this can happen in ordinary use, and not only with an old message.
3. **The button stops working once its own line is closed.** Line 1 slips to day 60 and then line 2 to day
   40, and both are sent. The customer cancels line 2, and then uses its button for the rest. That gets 409
   `line_closed`, as the ticket asks, and line 1 is canceled after day 7.
4. **A line that the button leaves out may look fine in the reply.** Line 1 slips to day 60, and then line 2
   to day 20, so its notice is `pending`. Line 1's button leaves line 2 `open` with no `asked_through`, and
   it's canceled after day 5 unless staff mark it. NOTES.md tells the shop to check the reply, but the only
   sign there is that the product's `expected_on` is after `accepted_through`.
5. **An accessory's yes or time to answer doesn't save it from its gift.** Line 2 slips to day 50 and then
   line 1 to day 60, and line 2 is tied to line 1. Line 2's button accepts day 50, but both lines are
   canceled after day 5. Likewise, marking only an accessory's notice leaves its `answer_by` at day 5.
6. **A retried shipment gets 201 after its accepted date.** A unit was recorded on day 0, and its key was
   sent again on day 6, while the reply was still kept. That got 201, though the line had been canceled.
   A reply is kept for a day, so a packer who retries the next morning is told to send a parcel late.
7. **A cancel ignores its body.** Sending `{"units": 1}` cancels all 3 of a line's units, for good. Routes
   that take a body refuse a field that they don't know.
8. **Two repeats don't get "the first reply" that README.md promises for an `Idempotency-Key`.** A repeated
   `POST /accounts/:id/token` makes a second token and ends the first. A request that was refused is judged
   afresh, so a tie that got 409 later got 200 with the same key. Both look right, but README.md omits them.

NOTES.md's known limits aren't repeated here, since the owner has decided them.
