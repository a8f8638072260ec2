// These tests break each rule in `State.rules` on purpose. The routes never do, so nothing else
// would notice if a rule were weakened or removed.
import ./pricing { Award, Offer }
import ./samples { offer, sample_terms }
import ./texts { Reason }
import ./wind { Plot }

// Returns whether the rules let this user make this edit. The sample auction closes after an hour.
fn is_allowed(
  before: State,
  user_id: Str,
  make_edit: fn(edit State),
  elapsed: Duration = 0s,
) -> Bool {
  role = if user_id == "agency" { agency_role } else { 0 }
  var after = copy before, tx = saved_state.fake_tx(user_id, Moment.epoch() + elapsed, role)
  make_edit(edit after)
  saved_state.run_rules(before, after, edit tx)
  tx.broken_rule is none
}

fn announce(edit state: State) {
  state.auctions.put("bank", Auction { terms: sample_terms() })
}

fn announced() -> State {
  var state = State {}
  announce(edit state)
  state
}

test "only the agency announces an auction" {
  expect is_allowed(State {}, "agency", announce)
  expect not is_allowed(State {}, "ann", announce)
}

test "published terms never change" {
  expect not is_allowed(announced(), "agency", state => state.auctions.remove("bank"))
  expect not is_allowed(announced(), "agency", state => {
    _ = state.auctions.update("bank", auction => { auction.terms.reserve = 1 })
  })
}

test "a new auction's title and plot names can be read, and an older one can still be cancelled" {
  var auction = Auction { terms: sample_terms() }
  if each(true, false) {
    auction.terms.title = " "
  } else {
    auction.terms.site.plots = [Plot { name: "A ", east: 0, north: 0 }]
  }

  expect not is_allowed(State {}, "agency", state => state.auctions.put("bank", auction))

  var before = State {}
  before.auctions.put("bank", auction)
  auction.stage = cancelled_after(0s)
  expect is_allowed(before, "agency", state => state.auctions.put("bank", auction))
}

fn admit_ann(edit state: State) { state.bidders.put(("bank", "ann"), Bidder { name: "Ann" }) }

fn with_ann_admitted() -> State {
  var state = announced()
  admit_ann(edit state)
  state
}

test "only the agency admits a bidder, before closing and for good" {
  expect is_allowed(announced(), "agency", admit_ann)
  expect not is_allowed(announced(), "ann", admit_ann)
  expect not is_allowed(announced(), "agency", admit_ann, elapsed: 1h)
  expect not is_allowed(State {}, "agency", admit_ann)
  expect not is_allowed(
    with_ann_admitted(),
    "agency",
    state => state.bidders.remove(("bank", "ann")),
  )
}

test "an admitted developer's bid can't be put under another name" {
  expect not is_allowed(with_ann_admitted(), "agency", state => {
    state.bidders.put(("bank", "ann"), Bidder { name: "Bo" })
  })
}

fn seal_for_ann(edit state: State, readable_by: Str = "ann") {
  bid = SealedBid { offers: [offer("west", 100, 5)], sealed_at: Moment.epoch(), sequence: "1" }
  state.bids.put(("bank", "ann"), Private(readable_by, bid))
}

fn withdraw_for_ann(edit state: State) { state.bids.remove(("bank", "ann")) }

test "only its developer changes a bid" {
  var before = with_ann_admitted()
  expect is_allowed(before, "ann", state => seal_for_ann(edit state))
  expect not is_allowed(before, "agency", state => seal_for_ann(edit state, "agency"))
  expect not is_allowed(before, "ann", state => seal_for_ann(edit state, "bo"))

  seal_for_ann(edit before)
  expect is_allowed(before, "ann", withdraw_for_ann)
  expect not is_allowed(before, "agency", withdraw_for_ann)
}

test "a bid changes only after admission and before closing" {
  var before = with_ann_admitted()
  expect not is_allowed(announced(), "ann", state => seal_for_ann(edit state))
  expect not is_allowed(before, "ann", state => seal_for_ann(edit state), elapsed: 1h)

  seal_for_ann(edit before)
  expect not is_allowed(before, "ann", withdraw_for_ann, elapsed: 1h)
}

fn can_move(from: Stage, to: Stage, elapsed: Duration, user_id: Str = "agency") -> Bool {
  var before = State {}
  before.auctions.put("bank", Auction { terms: sample_terms(), stage: from })
  moved = Auction { terms: sample_terms(), stage: to }
  is_allowed(before, user_id, state => state.auctions.put("bank", moved), elapsed)
}

test "an auction never closes early, and is awarded once" {
  expect can_move(:open, :closed, 1h) and can_move(:closed, :awarded([]), 1h)
  expect not can_move(:open, :closed, 1h - 1ms)
  expect not can_move(:open, :awarded([]), 1h)
  expect not can_move(:closed, :open, 0s)

  terms = sample_terms()
  award = Award(terms, [], terms.site.plots[0], "ann", offer("west", 100, 5))
  expect not can_move(:awarded([]), :awarded([award]), 1h)
  expect not can_move(:awarded([award]), :closed, 1h)
}

fn held_after(elapsed: Duration) -> Stage { :held(Moment.epoch() + elapsed + 24h) }

test "a closing is held for a day exactly if it's over a minute late" {
  (just_in_time, late) = (1h + 1m, 1h + 1m + 1ms)
  expect can_move(:open, :closed, just_in_time) and not can_move(:open, :closed, late)
  expect can_move(:open, held_after(late), late)
  expect not can_move(:open, held_after(just_in_time), just_in_time)
  expect not can_move(:open, held_after(late + each(-1ms, 1ms)), late)
}

test "a hold never ends early, moves or comes back" {
  held = held_after(2h)
  expect can_move(held, :closed, 26h) and not can_move(held, :closed, 26h - 1ms)
  expect not can_move(held, each(Stage.open, Stage.awarded([]), held_after(3h)), each(3h, 26h))
  expect not can_move(each(Stage.closed, Stage.awarded([])), held_after(26h), 26h)
}

fn cancelled_after(elapsed: Duration, reason: Reason = "No permit") -> Stage {
  :cancelled(Cancellation { reason, cancelled_at: Moment.epoch() + elapsed })
}

test "only the agency cancels an auction, at the time shown" {
  (stage, elapsed) =
    each((Stage.open, 5m), (Stage.open, 1h), (held_after(2h), 3h), (Stage.closed, 1h))
  expect can_move(stage, cancelled_after(elapsed), elapsed)
  expect not can_move(stage, cancelled_after(elapsed), elapsed, user_id: "ann")
  expect not can_move(stage, cancelled_after(elapsed), elapsed, user_id: "")
  expect not can_move(stage, cancelled_after(elapsed - 1ms), elapsed)
}

test "a new cancellation's reason can be read" {
  expect not can_move(:open, cancelled_after(5m, "\u{0}"), 5m)
}

test "an auction begins open" {
  stage = each(held_after(0s), Stage.closed, Stage.awarded([]), cancelled_after(0s))
  expect not is_allowed(State {}, "agency", state => {
    state.auctions.put("bank", Auction { terms: sample_terms(), stage })
  })
}

test "published awards can't be cancelled" {
  expect not can_move(:awarded([]), cancelled_after(1h), 1h)
}

test "a cancellation is final" {
  other = each(
    Stage.open,
    held_after(1h),
    Stage.closed,
    Stage.awarded([]),
    cancelled_after(1h),
    cancelled_after(5m, "Second thoughts"),
  )
  expect not can_move(cancelled_after(5m), other, each(5m, 1h))
}

test "a held or cancelled auction's bids and bidders never change" {
  var before = with_ann_admitted()
  stage = each(held_after(2h), cancelled_after(0s))
  before.auctions.put("bank", Auction { terms: sample_terms(), stage })
  expect not is_allowed(before, "ann", state => seal_for_ann(edit state))
  expect not is_allowed(before, "agency", state => {
    state.bidders.put(("bank", "bo"), Bidder { name: "Bo" })
  })

  seal_for_ann(edit before)
  expect not is_allowed(before, "ann", withdraw_for_ann)
}

fn can_award(before: State, developer: Str, offered: Offer) -> Bool {
  terms = sample_terms()
  award = Award(terms, terms.site.plots[..1], terms.site.plots[0], developer, offered)
  var closed = copy before
  closed.auctions.put("bank", Auction { terms, stage: :closed })
  awarded = Auction { terms, stage: :awarded([award]) }
  is_allowed(closed, "", state => state.auctions.put("bank", awarded), elapsed: 1h)
}

test "awards are fair to the sealed bids" {
  var before = with_ann_admitted()
  expect not can_award(before, "Ann", offer("west", 100, 5))

  seal_for_ann(edit before)
  expect can_award(before, "Ann", offer("west", 100, 5))
  expect not can_award(before, "Ann", offer("west", 101, 5))
  expect not can_award(before, "Bo", offer("west", 100, 5))
}

test "awards that break a sealed condition aren't saved" {
  terms = sample_terms()
  farms = terms.site.plots[..2]
  offers = farms.map(plot => offer(plot.name, 100, 5))
  awards = List.filled_by(2, at => Award(terms, farms, farms[at], "Ann", offers[at]))
  (conditions, is_kept) = each(
    (Conditions { max_plots: 2 }, true),
    (Conditions { max_plots: 1 }, false),
    (Conditions { one_of: [["west", "middle"]] }, false),
  )

  var closed = with_ann_admitted()
  bid = SealedBid { offers, conditions, sealed_at: Moment.epoch(), sequence: "1" }
  closed.bids.put(("bank", "ann"), Private("ann", bid))
  closed.auctions.put("bank", Auction { terms, stage: :closed })
  awarded = Auction { terms, stage: :awarded(awards) }
  expect is_allowed(closed, "", state => state.auctions.put("bank", awarded), elapsed: 1h)
    == is_kept
}
