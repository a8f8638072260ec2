# Notes

## Open questions
The owner hasn't settled these. Each says what was decided for now.

- **May the awards hint at a condition?** Yes. No reply shows one, but a rival who sees a winner take
  just one plot, or a plot stay empty beside it, may guess why. The delay before the awards also
  depends on the conditions. The first can't be hidden while the best outcome is published.
- **Is a condition of `null` left out?** No, it gets 400. A client's slip would otherwise bind its
  developer to more than it can take on.

## Rules that must always hold
1. A winner pays exactly its bid, less its stated discounts for the farms actually awarded upwind.
2. No plot is awarded if its discounted price is below the reserve.
3. No developer receives more plots than the published limit.
4. I'm never awarded plots that break a condition of my bid.
5. No other outcome that keeps those rules would have raised more.
6. Nobody else sees my bid, not even the agency, apart from the prices and discounts that win.
7. Nobody else is ever shown my conditions, not even the agency, and not even if I win.
8. Only I can change my bid, and only before closing.
9. Published terms and awards never change.
10. A discount's explanation names just the awarded farms that take that plot's wind, and its figures
    add up. If their shares come to more than all the wind, it says so.

## Other rules
- The best outcome is the one whose discounted prices add up to the most, and not the one with the
  most farms or power.
- A farm takes a share of the wind that the agency sets, which fades evenly with distance. That's a
  rule that a bidder can check by hand, and not a model of the air.
- A developer states one discount for each plot, and it applies to each whole step of lost wind.
- A developer's own farm earns it a discount, and counts toward its `max_lost_percent`.
- A bid needn't cover every plot. A developer may win any of its offers that its conditions allow.
- An offer below the reserve is accepted, and never wins.
- Replacing a bid replaces all of its offers and conditions, and gives up its place in a tie. So does
  sending the same bid again, unless it repeats the first one's `idempotency-key` header.
- A bid that's refused leaves any earlier one as it was, with its place in a tie.
- A bid is read back with just the conditions that it set, so an empty `one_of` isn't shown.
- A bid that arrives exactly at `closes_at` is too late.
- If the server is down at closing, the auction is decided when it's back. Bidding isn't extended.
- The awards are published as soon as they're decided, though that delay may hint at the losing bids.
- `buffer_for` names the awarded plots that a farm on an empty plot would take wind from, even if
  nobody bid for it. Saying why it's empty would give away losing bids or conditions.
- The agency can't edit or cancel an auction, or take back an admission, since bidders rely on those.
- One developer is one account that the agency has admitted to the auction.
- The agency learns whose account it admits by asking the developer. A rival can sign up first under
  a firm's name or a look-alike, and has a second plot limit if that's admitted.
- The server is run by a host that's independent of the agency. Its files hold the bids unencrypted,
  and its log shows which account bid and when.
- A title has at most 200 bytes, and a plot's name 80. Plot names have to match exactly, so "A", "a"
  and "A " are three plots.
- An account's name has at most 64 bytes and no slash, and its case doesn't matter.
- Admitting a developer again changes nothing.
- The agency's accounts can't bid.
- An account can't be deleted or renamed, and there's no password reset. Changing `AGENCY_PASSWORD`
  has no effect once that account exists, and a new `AGENCY_NAME` adds an account beside the old one.
