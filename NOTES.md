# Notes

## Open questions
The owner hasn't settled this. It says what was decided for now.

- **What can a developer do if a thief changes its password first?** Nothing by itself, since the
  ticket gives that cure only to the agency. The thief keeps the account and can replace its bids, so
  the agency would have to cancel each auction that it's admitted to.

## Rules that must always hold
1. A winner pays exactly its bid, less its stated discounts for the farms actually awarded upwind.
2. No plot is awarded if its discounted price is below the reserve.
3. No developer receives more plots than the published limit.
4. I'm never awarded plots that break a condition of my bid.
5. No other outcome that keeps those rules would have raised more.
6. Nobody else sees my bid, not even the agency, apart from the prices and discounts that win.
7. Nobody else is ever shown my conditions, not even the agency, and not even if I win.
8. Only I can change my bid, and only before closing.
9. Published terms and awards never change.
10. A discount's explanation names just the awarded farms that take that plot's wind, and its figures
    add up. If their shares come to more than all the wind, it says so.
11. Only the agency can cancel an auction.
12. A cancelled auction takes no more bids, and awards no plot.
13. A cancellation is final, and its reason and time never change.
14. Once my password is changed or my account is shut out, the old password and tokens can do nothing.
15. A held auction is never awarded before its `held_until`.
16. Repeating my standing bid never changes who wins.

## Other rules
- The best outcome is the one whose discounted prices add up to the most, and not the one with the
  most farms or power.
- A farm takes a share of the wind that the agency sets, which fades evenly with distance. That's a
  rule that a bidder can check by hand, and not a model of the air.
- A developer states one discount for each plot, and it applies to each whole step of lost wind.
- A developer's own farm earns it a discount, and counts toward its `max_lost_percent`.
- A bid needn't cover every plot. A developer may win any of its offers that its conditions allow.
- An offer below the reserve is accepted, and never wins.
- Replacing a bid replaces all of its offers and conditions.
- Two bids are the same if they'd be read back the same, so 200 equals 200.00, and an empty `one_of`
  equals none. A condition that can't bind, such as a `max_plots` of 16, still makes a different bid.
- A bid that's refused leaves any earlier one as it was, with its place in a tie.
- A condition of `null` gets 400, and isn't taken as left out. A client's slip would otherwise bind
  its developer to more than it can take on.
- A bid is read back with just the conditions that it set, so an empty `one_of` isn't shown.
- A bid that arrives exactly at `closes_at` is too late.
- An outage never extends bidding, or a hold. If it outlasts a hold, the auction is decided as soon
  as the server is back.
- The end of a hold is saved, so setting the clock back doesn't bring the hold back.
- A closed auction can be cancelled until its awards are published, and never after, even if the site
  has lost its permit. The agency has seen no bid by then, though it may guess at them from the delay.
- The awards are published as soon as they're decided, though that delay may hint at the losing bids.
- The awards may hint at a condition, though no reply shows one. A rival who sees a winner take just
  one plot, or a plot stay empty beside it, may guess why, and the delay depends on conditions too.
- `buffer_for` names the awarded plots that a farm on an empty plot would take wind from, even if
  nobody bid for it. Saying why it's empty would give away losing bids or conditions.
- The agency can't edit an auction or take back an admission, since bidders rely on those.
- A request to cancel gets the first refusal that applies, of 401, 403, 404, 400 and 409.
- White space is Unicode's, with the zero-width U+200B to U+200D, U+2060 and U+FEFF. The control
  characters are U+0000 to U+001F and U+007F to U+009F.
- A write that repeats an `idempotency-key` header gets its first reply again and changes nothing,
  even if the auction has been cancelled since.
- One developer is one account that the agency has admitted to the auction.
- The agency learns whose account it admits by asking the developer. A rival can sign up first under
  a firm's name or a look-alike, and has a second plot limit if that's admitted.
- The server is run by a host that's independent of the agency. Its files hold the bids unencrypted,
  and its log shows which account bid and when.
- A title has at most 200 bytes, and a plot's name 80. Plot names have to match exactly, so "A" and
  "a" are two plots.
- An account's name has at most 64 bytes and no slash, and its case doesn't matter.
- Admitting a developer again changes nothing.
- The agency's accounts can't bid.
- An account can't be deleted or renamed, and there's no password reset.
- A new password may be the same as the old one. That ends the earlier tokens, and nothing else.
- A shut-out account is never let back in, and its name stays taken.
