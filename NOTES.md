# Notes
README.md explains the terms that are used here.

## Open questions
There are none.

## Rules that must always hold
### Consent
1. Nothing ships after the last date that I accepted.
2. My silence only accepts a short first delay. Any other needs my yes. Its notice has to be marked as
   sent, and to be the first that I was sent for that line.
3. My answer to an old notice never approves a newer delay.
4. My yes for a whole order only accepts the notice that I name and notices that I was sent, and its reply
   lists exactly those that it accepted. Each line gets the date in its own notice, or its gift's, and never
   another line's. None of my other orders changes.

### Deadlines
5. Until my line runs out, even on hold, I can cancel it, and my yes to its latest notice counts.
6. My line doesn't run out, alone or with its gift, before the end of the deadline that I'm now shown. Nor
   does it before an `answer_by` that I was sent, unless I tie or untie it, or its gift's last unit unties it.
7. When my line's deadline has passed, it's canceled and refunded without my asking, and nothing brings it
   back. However often it slips, it never stays open more than 7 days past the last date that I accepted.

### Ties
8. A tie that I made lasts until I untie that accessory or tie it to another gift, or until its gift's
   last unit ships while I have no live, sent notice for the accessory.
9. Once an accessory is untied, by me or by its gift's last unit, it never ships after both its own date and
   a week from then, unless I consent again.
10. Untying never makes my line run out on the spot, or takes away a date that I accepted for that
    line itself.

### Shipments and refunds
11. Each line in a parcel is counted exactly once, whoever sends its key again and however late.
12. Canceling refunds exactly my unshipped units, along with the unshipped accessories that I tied
    to them, and only once.

### Access and lists
13. No other customer sees or changes my orders, and nobody else says yes for me.
14. An account has one token at most. Once that's replaced, it no longer works.
15. Staff who page through the notices never pass over one, even while they're being issued.

## Other rules
### Orders and products
- An order has up to 200 lines, each of up to 100,000 units at up to 10,000,000,000 cents.
- An order that's promised for before its product's expected date gets its notice as it's entered.
- A buyer can't say that a date is unknown, since a customer can only accept a date.
- Orders for the same product, or from the same customer, are entered in turn. A new date or a new
  token takes its turn among them, and orders for that product wait while its date is being changed.

### Notices
- The review comes within about a second, unless there's a backlog. If a date moves twice before then, only
  the later one gets a notice.
- A date that's within what the customer has accepted makes no notice, and closes any live one.
- A delay is *first* if none of the line's earlier notices was sent or accepted, and its accepted date
  is still, or is again, its promised one. That's judged when its notice is issued.
- Marking a notice that needs a yes gives its line time to answer through the earliest of 7 days from
  today, 7 days after its accepted date, and the date that's asked about. Nothing shortens that time.
- Marking a sent notice again succeeds, even if it has since closed.

### Saying yes
- A customer can say yes to any live notice, sent or not. A yes to a line's latest notice succeeds and
  changes nothing if that notice is no longer live.
- A yes for the whole order is refused just as a yes to the notice that it names would be. Otherwise it
  accepts that one if it's live, and each of the order's live, sent notices from the same batch or an
  earlier one. The order of the sending makes no difference.
- A *batch* is the notices that are issued together for an order: when one slip or one gift's last unit makes
  several of its lines late, when it's entered late, or when several slips come before its review.
- In a yes for the whole order, an accessory's own notice is accepted before its gift's, so it keeps that
  date if it's untied. If its notice is unsent or too new, it still follows its gift.

### Running out
- A line that has run out, alone or with its gift, shows as `on_hold` until the review cancels it. Before and
  after that, it's refused with `consent_ran_out`, or a mark with `nothing_to_send`.
- An accessory that runs out only because its gift does is refunded as `gift_canceled`.

### Ties
- A gift has to be an open line of the same order that has had a notice, sent or not. It can't be an
  accessory too.
- A tie extends the accessory's accepted date to its gift's, but isn't a yes to the gift's notice. A yes or
  silence that accepts that notice covers the accessories up to its date, and closes their own notices for no
  later than that.
- A gift's open accessories get its time to answer, including those tied later, and keep it if untied.
- A line's own date comes from its promise, or from silence or a yes to one of its own notices. A yes to a
  notice that a tie had closed accepts nothing, so it doesn't count.
- Untying sets the accepted date to the later of the own date and 7 days from today, but never later
  than it was. Moving a tie gives the later of that and the new gift's accepted date. `accepted_by` is
  the own date's basis if the result is that date, and otherwise `tie`. Nothing else moves an accepted date
  back, and earlier consents stay on record.
- If the product is expected after the result, the line gets a notice at once, unless it has a live
  one for that date. A notice that the tie closed stays closed.
- An accessory that has a live, sent notice when its gift's last unit ships keeps its tie and its dates, even
  after that notice closes.
- Untying a line that has no tie, or tying it again to the same gift, changes nothing.

### Shipments and refunds
- A line that needs an answer may ship until its `ship_by`, so it can be on both lists.
- A shipment that has several reasons to be refused gets the first of `already_done`, `consent_ran_out`,
  `line_closed`, `on_hold`, `waits_for_gift` and `too_many_units`.
- A shipment is dated when it's first recorded.
- Canceling an accessory leaves its gift alone. A gift that has fully shipped can't be canceled.
- A refund is the unshipped units times their price, even if that's 0. There's one currency, and no tax or
  postage.
- A refund is due on the day that its line is canceled. Its payment can't be changed once recorded.

### Changing a setting
- A change to `SHORT_DELAY_DAYS` only affects later notices.
- After a change to `SHOP_ZONE`, shipping follows the new zone at once, but an existing order's next refund
  may come at the old midnight. Until then, a line that has run out is on no worklist, and can't be canceled.

### Data from older versions
- A notice from before they could be marked counts as sent on its `issued_on`, and gives no time. One from
  before batches were recorded is a batch of its own, in the order of the ids.
- Rule 9 doesn't cover a line that was untied, or whose gift fully shipped, before that took the wait back.
  It has the date that it got from its gift, and in the second case its tie.

## Known limits
The owner has decided that these stay.

### Notices and answers
- Two staff could both write to a customer about one notice, since each gets 200 for marking it.
- Any change of date replaces or closes a live notice, even better news or a typo that's put right. A yes
  to it is then refused, or gets 200 and accepts nothing. The customer has to answer the new notice.
- The button in the last message that's sent may not cover everything, since to-send isn't in the order
  that notices were issued. A button also stops working once its own line is closed.
- A line stays on hold even when there's nothing left to answer, as when a sent delay is called off, or
  after a yes to a date that has passed. It can't ship, and its refund waits up to 7 days. Its customer
  can cancel it, or a buyer can enter a new date, which asks again.
- A line that nobody ships or moves is refunded after its date, with no notice and nothing on to-send.

### Ties
- An accessory runs out with its gift, even if it has a yes or time to answer of its own.
- An accessory whose sent notice was replaced by an unsent one is untied by its gift's last unit. It can
  then run out before the `answer_by` in the earlier message.

### Shipments and refunds
- A recorded shipment can't be undone or refunded. Its retry can get 201 after the line's accepted date,
  so check that date before sending a parcel on a retry.
- The service moves no money. Staff don't claim a refund before paying it, so two of them could both pay one
  before either records it.

### Running the service
- An empty or misspelled filter is ignored, so the list has everything.
- A slip over hundreds of thousands of orders can keep other callers waiting for ten seconds or so.
- `/healthz` doesn't check the database, so it won't show that notices and refunds have stopped.
- Staff are trusted. They can't say yes or tie with their own token, but they can make themselves a
  customer's, and the record then reads as the customer's yes. They can also add staff accounts, which
  no route lists or closes.
- Requests aren't limited. Each write that has a key keeps its reply for a day, which for the largest
  order is about 140 KB, so a customer's script could fill the disk.
- Orders, notices and refunds are numbered across the shop, so the gaps in a customer's own ids show how
  busy it is. They don't say whose the others are, or what.
