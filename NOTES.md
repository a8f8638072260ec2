# Notes

## Rules that must always hold
1. A winner pays exactly its bid, less its stated discounts for the farms actually awarded upwind.
2. No plot is awarded if its discounted price is below the reserve.
3. No developer receives more plots than the published limit.
4. No developer is awarded plots that break a condition of its bid.
5. No other outcome that keeps those rules would have raised more.
6. A discount's explanation names just the awarded farms that take that plot's wind, and its figures
   add up. If their shares come to more than all the wind, it says so.
7. Only its developer sees a bid, and not even the agency. The prices and discounts that win are
   published, but a condition never is.
8. Only its developer can change a bid, and only before closing.
9. Repeating a standing bid never changes who wins.
10. Published terms and awards never change.
11. Only the agency can cancel an auction, and that's final: the auction takes no more bids and awards
    no plot, and the reason and time never change.
12. A held auction is never awarded before its `held_until`.
13. Once a password is changed or an account is shut out, the old password and tokens can do nothing.

## Other rules
These are the ones that neither SPEC.md nor README.md gives.

### Accounts
- An account's name has at most 64 bytes and no slash, and its case doesn't matter.
- An account can't be deleted or renamed, so even a shut-out account's name stays taken.
- There's no password reset, so a developer has no cure if a thief changes its password first. The
  thief keeps the account, and can replace its bids in each auction that isn't cancelled.
- A new password may be the same as the old one. That ends the earlier tokens, and nothing else.
- The agency's accounts can't bid.

### Requests
- A title has at most 200 bytes, and a plot's name 80. Plot names have to match exactly, so "A" and
  "a" are two plots.
- White space is Unicode's, with the zero-width U+200B to U+200D, U+2060 and U+FEFF. The control
  characters are U+0000 to U+001F and U+007F to U+009F.
- Admitting a developer again changes nothing.
- A request to cancel gets the first refusal that applies, of 401, 403, 404, 400 and 409.
- A write that repeats an `idempotency-key` header gets its first reply again and changes nothing,
  even if the auction has been cancelled since.

### Bids
- An offer below the reserve is accepted, and never wins.
- A condition of `null` gets 400, and isn't taken as left out. A client's slip would otherwise bind
  its developer to more than it can take on.
- A bid that's refused leaves any earlier one standing, with its place in a tie.
- A bid is read back with just the conditions that it set, and two bids are the same if they'd be read
  back the same. So an empty `one_of` equals none, and 200 equals 200.00. A condition that can't bind,
  such as a `max_plots` of 16, still makes a different bid.

### Closing
- A bid that arrives exactly at `closes_at` is too late.
- An outage never extends bidding, or a hold. If it outlasts a hold, the auction is decided as soon
  as the server is back.
- The end of a hold is saved, so setting the clock back doesn't bring the hold back.
- The awards are published as soon as they're decided, though the delay may hint at the bids and their
  conditions. The agency can still cancel during that delay.
