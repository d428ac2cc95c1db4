# Notes

## Open questions
SPEC.md is a brief, so each of these is a decision that the owner may want to change.
- **How short is a short delay?** Up to 30 days after the promised date, unless the shop sets
  another number.
- **How long does a customer have to say yes?** Until the end of the last date that they accepted,
  even if the notice comes on that day. There's no grace period, since the line couldn't ship in it.
- **Who sends the notices and moves the money?** The spec names no mail or payment service, so none
  is called. Notices and refunds are records that the shop reads, and staff mark a refund as paid.
- **What does a tie do, besides canceling together?** It holds the accessory until the gift's first
  unit ships. So it's also the customer's consent for the accessory to wait as long as the gift may.
- **May a buyer say that the date is unknown?** No. A customer can only accept a date.

## Rules that must always hold
1. Nothing ships after the last date that I accepted.
2. My silence only accepts a short first delay. Any other needs my yes.
3. My answer to an old notice never approves a newer delay.
4. Canceling refunds exactly my unshipped units, along with the unshipped accessories that I tied
   to them, and only once.
5. When my consent runs out, the line is canceled and refunded without my asking, and nothing
   brings it back.
6. No other customer sees or changes my orders, and nobody else says yes for me.
