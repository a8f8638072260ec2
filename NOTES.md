# Notes

## Open questions
SPEC.md is silent on these. Each says what was decided for now.

- **Which layout is best?** The one whose discounted prices add up to the most. The agency might
  prefer the most farms, or the most power.
- **How much wind does a farm take?** A share that the agency sets, which fades evenly with
  distance. It's a rule that a bidder can check by hand, and not a model of the air.
- **Is every step's discount the same?** Yes. A developer states one discount for each plot, and it
  applies to each whole step of lost wind.
- **Does a developer's own farm earn it a discount?** Yes, since it too is "actually awarded upwind".
- **Who counts as one developer?** One account that the agency has admitted to the auction. If
  anyone could bid, a second account would get around the limit.
- **Can the agency correct a mistake?** No. It can't edit or cancel an auction, or take back an
  admission, since bidders rely on those.
- **Who runs the server?** Someone whom bidders trust. Its files hold the bids unencrypted, and its
  log shows which account bid and when. If that's the agency, rule 5 needs an independent host, or
  bids that are encrypted until closing.
- **How does the agency know whose account it admits?** By asking the developer. A rival can sign up
  first under a firm's name or email address, or a look-alike such as "gаle" with a Cyrillic а. If
  that's admitted, the rival has a second plot limit. The agency could hand out invitations instead.
- **May the delay before the awards hint at the losing bids?** Yes. With the same awards for 16
  plots, one bidder took 0.25 s and a hundred took 1.2 s. Publishing at a fixed time would hide that.
- **Is a plot that nobody bid for a buffer?** It's shown as one. `buffer_for` names the awarded plots
  that a farm there would take wind from, since saying why it's empty would give away losing bids.
- **Does sending the same bid again give up its place in a tie?** Yes, unless it repeats the first
  one's `idempotency-key` header. An unchanged bid could keep its place instead.

## Rules that must always hold
1. A winner pays exactly its bid, less its stated discounts for the farms actually awarded upwind.
2. No plot is awarded if its discounted price is below the reserve.
3. No developer receives more plots than the published limit.
4. No other layout that keeps those rules would have raised more.
5. Nobody else sees my bid, not even the agency, apart from the offers that win.
6. Only I can change my bid, and only before closing.
7. Published terms and awards never change.
8. A discount's explanation names just the awarded farms that take that plot's wind, and its figures
   add up. If their shares come to more than all the wind, it says so.

## Other rules
- A bid needn't cover every plot. Its offers stand alone, so a developer may win any of them.
- An offer below the reserve is accepted, and never wins.
- Replacing a bid replaces all of its offers, and gives up its place in a tie.
- A bid that arrives exactly at `closes_at` is too late.
- If the server is down at closing, the auction is decided when it's back. Bidding isn't extended.
- A title has at most 200 bytes, and a plot's name 80. Plot names have to match exactly, so "A", "a"
  and "A " are three plots.
- An account's name has at most 64 bytes and no slash, and its case doesn't matter.
- Admitting a developer again changes nothing.
- The agency's accounts can't bid.
- An account can't be deleted or renamed, and there's no password reset. Changing `AGENCY_PASSWORD`
  has no effect once that account exists, and a new `AGENCY_NAME` adds an account beside the old one.
