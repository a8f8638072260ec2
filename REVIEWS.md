# Reviews

## 2027-01-08, at 3fd7349

**No bug found.** All of this was tried on the built server:
- 400 random auctions of up to 6 plots, with ties, conditions, replaced and withdrawn bids,
  cancellations and four kills. The awards, `shadows` and `buffer_for` matched a separate search of
  every outcome, written from README.md.
- Eight auctions of 16 plots and 100 bidders, with amounts near a trillion. Each took at most 3.5 s.
  Six more closed together, and were decided or stayed cancelled through a kill and a restart.
- 200 races of a bid, two cancellations and the closing time, and then a kill. Each reply matched
  what was saved.
- Odd reasons, names, amounts, dates and conditions; strangers; the order of refusals; paging; and
  repeated or reused idempotency keys.
- Data from before conditions, a second server on the same folder, and data files cut short or removed.

### For the owner to decide
These could hurt a user, the worst first. Each was seen, and all but the last are known choices in
README.md or NOTES.md.

1. **A leaked agency password can't be revoked, and can now cancel every open auction for good.**
   After restarts with a new `AGENCY_PASSWORD` and then a new `AGENCY_NAME`, the old password still
   logged in and cancelled an auction. A developer can't change its password either. Should there be a way?
2. **A look-alike account gets its own plot limit, if it's admitted.** With a limit of 1, "gale" won A,
   and "gаle" with a Cyrillic "а" won C. An admission can't be taken back, so the only cure for
   admitting the wrong account is to cancel the auction. Should that be possible before closing?
3. **The agency can cancel after closing, with a hint at the bids.** On one map of 16 plots, the
   awards came 0.2 s after closing with no bids, 1.0 s with 20 and 2.6 s with 100, and anyone can time
   that. Auctions are also decided one at a time. One that closed just behind ten of full size was
   cancelled 15 s after its closing, and the ten took 30 s. Should cancelling end at `closes_at`?
4. **Published awards can't be cancelled,** even if the site then loses its permit. That gets 409
   `awarded`, and the awards go on showing with no notice. NOTES.md asks about this.
5. **A repeated bid can get 204 when no bid counts.** Seal one with an `idempotency-key`, then withdraw
   it or cancel the auction, and send it again with that key. Only the header `x-already-done` shows
   that nothing was sealed. The ticket says that a bid in a cancelled auction gets 409.
6. **The host can read every bid,** even in a cancelled auction, whose bidders may well bid the same in
   its replacement. The price was in the data file unencrypted, and the log showed who bid.
7. **The awards can give away a condition.** With `max_plots` 1, the README's bid wins only A, and C is
   shown as empty and a buffer for nothing. Anyone who knows that gale wanted C can guess why.
8. **A crash and a damaged file together can undo the last change.** The server was killed just after a
   cancellation, and its data file was then cut partway through that change. It started with the
   auction `open`, and logged only that it had removed 10 incomplete bytes. That's how the store
   recovers from a crash, and deeper cuts stopped it from starting. README.md says nothing of backups.

## 2027-01-08, at 20244de

**No bug found.** This review looked where the one above didn't. All but the clock was tried on the
built server:
- 600 auctions of 7 to 16 plots, crowded with `one_of` groups. The 300 with no wake raised just what a
  separate search by network flow gave. The figures in 2,151 explanations added up, including 409 in
  which a plot lost all its wind.
- 17 auctions of full size, built to slow the search or overflow it. Each took at most 3 s.
- 86,000 replaced bids through six kills and stops. No accepted bid was lost, and a tie among 100
  bidders then went in the order of sealing, across two more kills.
- Upgrading from both earlier releases in the middle of a search, and going back. The awards stayed
  the same, and neither release would start on a cancellation.
- Writes that fail across closing (by a limit on file size, in place of a full disk), and a data folder
  that's linked, or is swapped, overwritten or removed while in use.
- 60 odd names, of which each that could sign up could be admitted and bid. Misspelled, misplaced and
  repeated fields, odd numbers, dates up to the year 10000, and 1,500 closings within a few seconds.
- 150 developers admitted at once (exactly 100 got in), a race for one name, asking for the agency's
  role or name, tokens after logout, and floods of guesses and sign-ups.
- In scenario tests that aren't committed, the clock set forward and back, and an auction a year long.

### For the owner to decide
These are in addition to the eight above, the worst first. Each was seen.

9. **An outage across closing decides the auction on the bids so far, with no real chance to cancel.**
   While writes failed, breeze's 900 for A, gale's withdrawal and the agency's cancellation all got 507.
   Within 0.1 s of writes working again, gale won A for 200, and cancelling got 409 `awarded`. A server
   that was down at closing did the same as it started. NOTES.md says that bidding isn't extended, but
   not that the agency can't call it off. Should awards that are overdue wait for the agency?
10. **Behind a proxy, a stranger can keep a developer from logging in.** The server speaks plain HTTP on
    127.0.0.1, so it's likely to have one. With `x-forwarded-for` headers as a proxy would send them, a
    stranger kept guessing at "gale", and gale's right password got 429 in 10 of 12 tries over a minute.
    A token from earlier still works. With `STET_BEHIND_PROXY=https`, gale got in each time. The log
    names that setting, but README.md mentions neither it nor HTTPS.
11. **A clock that's briefly fast awards an auction early, for good.** It was set two hours ahead for
    five seconds, an hour before closing. The awards were published, and a higher bid at the right time
    got 409 `closed`. The other way round, an auction that showed `closed` while the disk was full
    reopened when the clock went back, and a new bid won. README.md does say that times are by the
    server's clock.
12. **`/healthz` says `ok` while no bid can be saved,** with writes getting 507 or 503. A host that
    watches only that would miss the outage in 9.
13. **Swapping the data folder under a running server can lose an accepted bid.** The folder was moved
    aside and a copy put in its place. A bid just after that got 204, but was saved in the old folder,
    so the earlier bid was back after a restart. From 3 s on, writes got 503. README.md doesn't say to
    stop the server before restoring or moving its data.
14. **Sending the same bid again can lose a tie.** Gale and then breeze bid 200 for A, and gale repeated
    its request, as a client does after a timeout. Breeze won. NOTES.md has that rule, but README.md
    doesn't mention the `idempotency-key` header that avoids it.
15. **A title or a plot's name can be blank, and two plots can look alike.** "A", "A " and " " were
    accepted as three plots, and an award read "gale bid 100.00 for  , which loses …". The only cure
    for such a map is to cancel the auction.
