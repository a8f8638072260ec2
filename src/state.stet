// The stored data, and the rules that every change to it follows.
import error
import server/private_rows { Private }
import server/saved_state { Tx }
import server/store
import ./access
import ./conditions { Conditions }
import ./fairness { are_fair, are_right }
import ./pricing { Award, Offers }
import ./terms { Terms }
import ./texts

// The role of the agency's accounts. Everyone who signs up is a developer, with role 0.
pub const agency_role = 1

pub type Reason = Text
  where 1 <= it.size <= 500 and not it.is_blank(), "must be 1 to 500 bytes, and not all white space"

pub data Cancellation { reason: Reason, cancelled_at: Moment }

// Closing is saved, so that setting the clock back can't reopen an auction. One that closes late is
// `held` first, so that the agency has time to cancel it. Only a `closed` one is decided.
pub type Stage =
  | open
  | held(until: Moment)
  | closed
  | awarded(List<Award>)
  | cancelled(Cancellation)

pub data Auction { terms: Terms, stage: Stage = :open }

pub fn Auction.is_open(self, now: Moment) -> Bool { @stage is :open and now < @terms.closes_at }

pub fn Auction.cancellation(self) -> Cancellation? {
  if @stage is :cancelled(cancellation) { cancellation } else { none }
}

// A hold counts as over from its time, even if that isn't saved yet.
pub fn Auction.held_until(self, now: Moment) -> Moment? {
  if @stage is :held(until) and now < until { until } else { none }
}

pub data HoldEnd {}
pub data AuctionIndexes { closes: store.Due, hold_ends: store.Due<HoldEnd> }

pub AuctionIndexes is store.Indexes<Text, Auction> {
  fn add_keys(edit self, _id: Text, auction: Auction) {
    if auction.stage is :open { @closes.add(auction.terms.closes_at) }
    if auction.stage is :held(until) { @hold_ends.add(until) }
  }
}

// A developer whom the agency has admitted to an auction.
pub data Bidder { name: Text }

// `sequence` sorts bids in the order that they were sealed, even if the clock is set back.
pub data SealedBid {
  offers: Offers,
  conditions: Conditions = Conditions {},
  sealed_at: Moment,
  sequence: Text,
}

// Bidders and bids are keyed by the auction's id and the member's.
pub type State {
  pub auctions: store.Table<Text, Auction, store.InMemory, AuctionIndexes> = store.Table(),
  pub bidders: store.Table<(Text, Text), Bidder> = store.Table(),
  pub bids: store.Table<(Text, Text), Private<SealedBid>> = store.Table(),
}

pub State is store.Tables

pub const database = saved_state.Database<State>.new()

// The rules test this, and not `Auction.is_open`, so that they'd catch a slip in that.
fn State.is_open(self, id: Str, now: Moment) -> Bool {
  @auctions.get(id) is some(auction) and auction.stage is :open and now < auction.terms.closes_at
}

// Fails with 404 if there's no such auction, and with 409 if it has been cancelled.
pub fn State.uncancelled_auction(self, id: Str) -> Auction {
  auction = error.found(@auctions.get(id))
  if auction.stage is :cancelled(_) {
    fail error.conflict("this auction has been cancelled", code: "cancelled")
  }

  auction
}

// The same, but it also fails with 409 if the auction has closed.
pub fn State.open_auction(self, id: Str, now: Moment) -> Auction {
  auction = @uncancelled_auction(id)
  if not auction.is_open(now) {
    fail error.conflict("this auction has closed", code: "closed")
  }

  auction
}

// Any new awards are right for that auction's terms and sealed bids.
spec fn adds_right_awards(before: State, after: State) -> Bool {
  every id: Text {
    if before.auctions.row(id)?.stage is some(:closed)
        and after.auctions.row(id)?.stage is some(:awarded(awards)) {
      if access.open_bids(before, id) returns (terms, bids) { are_right(terms, bids, awards) }
    }
  }
}

pub State is saved_state.Stored {
  keeps_members = true
  keeps_jobs = true

  fn rules(before: State, after: State, edit tx: Tx) {
    // A new table won't compile until it's listed here. Give it a rule, and test that in
    // state.tests.
    State { auctions, bidders, bids } = after

    by_agency = auctions.all_changes(before.auctions, (_, earlier, _) => {
      earlier is not none or tx.role >= agency_role
    })

    kept_by_agency = tx.keeps_rule("only the agency announces an auction", by_agency)
    proved require kept_by_agency

    same_terms = auctions.all_changes(before.auctions, (_, earlier, later) => {
      earlier is none or earlier?.terms == later?.terms
    })

    kept_same_terms = tx.keeps_rule("published terms never change", same_terms)
    proved require kept_same_terms

    good_names = auctions.all_changes(before.auctions, (_, earlier, later) => {
      (none, some(terms)) = (earlier?.terms, later?.terms) else return true
      texts.is_good_title(terms.title)
        and terms.site.plots.all(plot => texts.is_good_plot_name(plot.name))
    })

    kept_good_names = tx.keeps_rule("a new auction's title and plot names can be read", good_names)
    proved require kept_good_names

    in_order = auctions.all_changes(
      before.auctions,
      (id, earlier, later) => match (earlier?.stage, later?.stage) {
        (none, some(:open)) | (some(:closed), some(:awarded(_))) => true
        (some(:open), some(:held(_)) | some(:closed)) => not before.is_open(id, tx.now)
        (some(:held(until)), some(:closed)) => until <= tx.now
        (some(:open) | some(:held(_)) | some(:closed), some(:cancelled(_))) => true
        (old_stage, new_stage) => old_stage == new_stage
      },
    )

    kept_in_order =
      tx.keeps_rule("an auction never closes or ends its hold early, and is awarded once", in_order)
    proved require kept_in_order

    held_if_late = auctions.all_changes(before.auctions, (_, earlier, later) => {
      some(auction) = earlier else return true
      is_late = tx.now > auction.terms.closes_at + 1m
      match (auction.stage, later?.stage) {
        (:open, some(:closed)) => not is_late
        (:open, some(:held(until))) => is_late and until == tx.now + 24h
        else => true
      }
    })

    kept_held_if_late =
      tx.keeps_rule("a closing is held for a day exactly if it's over a minute late", held_if_late)
    proved require kept_held_if_late

    cancelled_by_agency = auctions.all_changes(before.auctions, (_, earlier, later) => {
      some(:cancelled(cancellation)) = later?.stage else return true
      earlier?.stage == later?.stage
        or (tx.role >= agency_role and cancellation.cancelled_at == tx.now)
    })

    kept_cancelled_by_agency =
      tx.keeps_rule("only the agency cancels an auction, at the time shown", cancelled_by_agency)
    proved require kept_cancelled_by_agency

    good_reasons = auctions.all_changes(before.auctions, (_, earlier, later) => {
      some(:cancelled(cancellation)) = later?.stage else return true
      earlier?.stage == later?.stage or texts.is_good_reason(cancellation.reason)
    })

    kept_good_reasons = tx.keeps_rule("a new cancellation's reason can be read", good_reasons)
    proved require kept_good_reasons

    stays_cancelled = auctions.all_changes(before.auctions, (_, earlier, later) => {
      earlier?.stage is not some(:cancelled(_)) or earlier?.stage == later?.stage
    })

    kept_stays_cancelled = tx.keeps_rule("a cancellation is final", stays_cancelled)
    proved require kept_stays_cancelled

    fair_awards = auctions.all_changes(before.auctions, (id, earlier, later) => {
      (some(:closed), some(:awarded(awards))) = (earlier?.stage, later?.stage) else return true
      (terms, opened) = access.open_bids(before, id)
      are_fair(terms, opened, awards)
    })

    kept_fair_awards = tx.keeps_rule("awards are fair to the sealed bids", fair_awards)
    proved require kept_fair_awards

    // This is only proved, and never runs.
    if not tx.skips_proof {
      proved require adds_right_awards(before, after)
    }

    admitted_in_time = bidders.all_changes(before.bidders, ((id, _), earlier, _) => {
      earlier is none and tx.role >= agency_role and before.is_open(id, tx.now)
    })

    kept_admitted_in_time = tx.keeps_rule(
      "only the agency admits a bidder, before closing and for good",
      admitted_in_time,
    )
    proved require kept_admitted_in_time

    own_bids = bids.all_changes(before.bids, ((_, member), _, later) => {
      member == tx.user_id and (later is none or later?.owner == member)
    })

    kept_own_bids = tx.keeps_rule("only its developer changes a bid", own_bids)
    proved require kept_own_bids

    bid_in_time = bids.all_changes(before.bids, ((id, member), _, _) => {
      before.bidders.has((id, member)) and before.is_open(id, tx.now)
    })

    kept_bid_in_time =
      tx.keeps_rule("a bid changes only after admission and before closing", bid_in_time)
    proved require kept_bid_in_time
  }
}
