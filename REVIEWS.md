# Reviews

## 2027-01-08, at 3fd7349

**No bug found.** All of this was tried on the built server:
- 400 random auctions of up to 6 plots, with ties, conditions, replaced and withdrawn bids,
  cancellations and four kills. The awards, `shadows` and `buffer_for` matched a separate search of
  every outcome, written from README.md.
- Eight auctions of 16 plots and 100 bidders, with amounts near a trillion. Each took at most 3.5 s.
  Six more closed together, and were decided or stayed cancelled through a kill and a restart.
- 200 races of a bid, two cancellations and the closing time, and then a kill. Each reply matched
  what was saved.
- Odd reasons, names, amounts, dates and conditions; strangers; the order of refusals; paging; and
  repeated or reused idempotency keys.
- Data from before conditions, a second server on the same folder, and data files cut short or removed.

### For the owner to decide
These could hurt a user, the worst first. Each was seen, and all but the last are known choices in
README.md or NOTES.md.

1. **A leaked agency password can't be revoked, and can now cancel every open auction for good.**
   After restarts with a new `AGENCY_PASSWORD` and then a new `AGENCY_NAME`, the old password still
   logged in and cancelled an auction. A developer can't change its password either. Should there be a way?
2. **A look-alike account gets its own plot limit, if it's admitted.** With a limit of 1, "gale" won A,
   and "gаle" with a Cyrillic "а" won C. An admission can't be taken back, so the only cure for
   admitting the wrong account is to cancel the auction. Should that be possible before closing?
3. **The agency can cancel after closing, with a hint at the bids.** On one map of 16 plots, the
   awards came 0.2 s after closing with no bids, 1.0 s with 20 and 2.6 s with 100, and anyone can time
   that. Auctions are also decided one at a time. One that closed just behind ten of full size was
   cancelled 15 s after its closing, and the ten took 30 s. Should cancelling end at `closes_at`?
4. **Published awards can't be cancelled,** even if the site then loses its permit. That gets 409
   `awarded`, and the awards go on showing with no notice. NOTES.md asks about this.
5. **A repeated bid can get 204 when no bid counts.** Seal one with an `idempotency-key`, then withdraw
   it or cancel the auction, and send it again with that key. Only the header `x-already-done` shows
   that nothing was sealed. The ticket says that a bid in a cancelled auction gets 409.
6. **The host can read every bid,** even in a cancelled auction, whose bidders may well bid the same in
   its replacement. The price was in the data file unencrypted, and the log showed who bid.
7. **The awards can give away a condition.** With `max_plots` 1, the README's bid wins only A, and C is
   shown as empty and a buffer for nothing. Anyone who knows that gale wanted C can guess why.
8. **A crash and a damaged file together can undo the last change.** The server was killed just after a
   cancellation, and its data file was then cut partway through that change. It started with the
   auction `open`, and logged only that it had removed 10 incomplete bytes. That's how the store
   recovers from a crash, and deeper cuts stopped it from starting. README.md says nothing of backups.
