// The stored data, and the rules that every change to it follows.
import error
import server/private_rows { Private }
import server/saved_state { Tx }
import server/store
import ./access
import ./conditions { Conditions }
import ./fairness { are_fair, are_right }
import ./pricing { Offers }
import ./stages { Cancellation, Stage }
import ./terms { Terms }
import ./texts

// The role of the agency's accounts. Everyone who signs up is a developer, with role 0.
pub const agency_role = 1

pub data Auction { terms: Terms, stage: Stage = :open }

pub fn Auction.is_open(self, now: Moment) -> Bool { @stage is :open and now < @terms.closes_at }

pub fn Auction.cancellation(self) -> Cancellation? {
  if @stage is :cancelled(cancellation) { cancellation } else { none }
}

// A hold counts as over from its time, even if that isn't saved yet.
pub fn Auction.held_until(self, now: Moment) -> Moment? {
  if @stage is :held(until) and now < until { until } else { none }
}

pub data HoldEnd {}
pub data AuctionIndexes { closes: store.Due, hold_ends: store.Due<HoldEnd> }

pub AuctionIndexes is store.Indexes<Text, Auction> {
  fn add_keys(edit self, _id: Text, auction: Auction) {
    if auction.stage is :open { @closes.add(auction.terms.closes_at) }
    if auction.stage is :held(until) { @hold_ends.add(until) }
  }
}

// A developer whom the agency has admitted to an auction.
pub data Bidder { name: Text }

// `sequence` sorts bids in the order that they were sealed, even if the clock is set back.
pub data SealedBid {
  offers: Offers,
  conditions: Conditions = Conditions {},
  sealed_at: Moment,
  sequence: Text,
}

// Bidders and bids are keyed by the auction's id and the member's.
pub type State {
  pub auctions: store.Table<Text, Auction, store.InMemory, AuctionIndexes> = store.Table(),
  pub bidders: store.Table<(Text, Text), Bidder> = store.Table(),
  pub bids: store.Table<(Text, Text), Private<SealedBid>> = store.Table(),
}

pub State is store.Tables

pub const database = saved_state.Database<State>.new()

// The rules test this, and not `Auction.is_open`, so that they'd catch a slip in that.
fn State.is_open(self, id: Str, now: Moment) -> Bool {
  @auctions.get(id) is some(auction) and auction.stage is :open and now < auction.terms.closes_at
}

// Looks up an id that came from the tables or a job, and not from a request.
pub fn State.known_auction(self, id: Str) -> Auction {
  @auctions.get(id) else panic("an auction is never removed")
}

// Fails with 404 if there's no such auction, and with 409 if it has been cancelled.
pub fn State.uncancelled_auction(self, id: Str) -> Auction {
  auction = error.found(@auctions.get(id))
  if auction.stage is :cancelled(_) {
    fail error.conflict("this auction has been cancelled", code: "cancelled")
  }

  auction
}

// The same, but it also fails with 409 if the auction has closed.
pub fn State.still_open_auction(self, id: Str, now: Moment) -> Auction {
  auction = @uncancelled_auction(id)
  if not auction.is_open(now) {
    fail error.conflict("this auction has closed", code: "closed")
  }

  auction
}

pub State is saved_state.Stored {
  keeps_members = true
  keeps_jobs = true

  // A change that breaks a rule isn't saved, and each `proved require` shows that none could.
  fn rules(before: State, after: State, edit tx: Tx) {
    // A new table won't compile until it's listed here. Give it a rule, and test that in
    // state.tests.
    State { auctions: _, bidders: _, bids: _ } = after

    var kept = tx.keeps_rule("published terms never change", keeps_terms(before, after))
    proved require kept

    kept = tx.keeps_rule(
      "an auction moves only as `stages.can_move` allows",
      keeps_stages(before, after, tx),
    )
    proved require kept

    kept = tx.keeps_rule(
      "a new auction's title and plot names can be read",
      adds_good_names(before, after),
    )
    proved require kept

    kept =
      tx.keeps_rule("a new cancellation's reason can be read", adds_good_reasons(before, after))
    proved require kept

    kept = tx.keeps_rule("awards are fair to the sealed bids", adds_fair_awards(before, after))
    proved require kept

    kept = tx.keeps_rule(
      "only the agency admits a bidder, before closing and for good",
      keeps_admissions(before, after, tx),
    )
    proved require kept

    kept = tx.keeps_rule("only its developer changes a bid", changes_own_bids(before, after, tx))
    proved require kept

    kept = tx.keeps_rule(
      "a bid changes only after admission and before closing",
      changes_bids_in_time(before, after, tx),
    )
    proved require kept

    // This is only proved, and never runs.
    if not tx.skips_proof {
      proved require adds_right_awards(before, after)
    }
  }
}

fn keeps_terms(before: State, after: State) -> Bool {
  after.auctions.all_changes(before.auctions, (_, earlier, later) => {
    earlier is none or earlier?.terms == later?.terms
  })
}

fn keeps_stages(before: State, after: State, tx: Tx) -> Bool {
  is_agency = tx.role >= agency_role
  after.auctions.all_changes(before.auctions, (_, earlier, later) => {
    some(auction) = later else return false
    earlier?.stage == auction.stage
      or stages.can_move(earlier?.stage, auction.stage, auction.terms.closes_at, tx.now, is_agency)
  })
}

// An older auction may have texts that are refused today, so these two test only new ones.
fn adds_good_names(before: State, after: State) -> Bool {
  after.auctions.all_changes(before.auctions, (_, earlier, later) => {
    (none, some(terms)) = (earlier?.terms, later?.terms) else return true
    texts.is_good_title(terms.title)
      and terms.site.plots.all(plot => texts.is_good_plot_name(plot.name))
  })
}

fn adds_good_reasons(before: State, after: State) -> Bool {
  after.auctions.all_changes(before.auctions, (_, earlier, later) => {
    some(:cancelled(cancellation)) = later?.stage else return true
    earlier?.stage == later?.stage or texts.is_good_reason(cancellation.reason)
  })
}

fn adds_fair_awards(before: State, after: State) -> Bool {
  after.auctions.all_changes(before.auctions, (id, earlier, later) => {
    (some(:closed), some(:awarded(awards))) = (earlier?.stage, later?.stage) else return true
    (terms, bids) = access.unseal_bids(before, id)
    are_fair(terms, bids, awards)
  })
}

// Any new awards are right for that auction's terms and sealed bids.
spec fn adds_right_awards(before: State, after: State) -> Bool {
  every id: Text {
    if before.auctions.row(id)?.stage is some(:closed)
        and after.auctions.row(id)?.stage is some(:awarded(awards)) {
      if access.unseal_bids(before, id) returns (terms, bids) { are_right(terms, bids, awards) }
    }
  }
}

fn keeps_admissions(before: State, after: State, tx: Tx) -> Bool {
  after.bidders.all_changes(before.bidders, ((id, _), earlier, _) => {
    earlier is none and tx.role >= agency_role and before.is_open(id, tx.now)
  })
}

fn changes_own_bids(before: State, after: State, tx: Tx) -> Bool {
  after.bids.all_changes(before.bids, ((_, member), _, later) => {
    member == tx.user_id and (later is none or later?.owner == member)
  })
}

fn changes_bids_in_time(before: State, after: State, tx: Tx) -> Bool {
  after.bids.all_changes(before.bids, ((id, member), _, _) => {
    before.bidders.has((id, member)) and before.is_open(id, tx.now)
  })
}
