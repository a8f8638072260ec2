// Who wins a tie, and when a bid keeps its place in one.
import tasks
import server/scenarios { TestClient, move_clock, wait }
import ../main { with_server }
import ../pricing { Offer }
import ../samples { offer }
import ./helpers {
  announce, bid, gale_offers, is_conflict, log_in, set_up_auction, sign_up, winners,
}

with scenarios

test "a tie goes to the earlier bid, and replacing a bid gives up its place" {
  is_replaced = each(false, true)
  with_server(() => {
    (_, gale, breeze, auction) = set_up_auction()
    for developer in [breeze, gale] { _ = bid(developer, auction, [offer("A", 100, 0)]) }
    if is_replaced { _ = bid(breeze, auction, [offer("A", 100, 1)]) }

    wait(1h)
    expect winners(auction) == if is_replaced { "A gale 100.00" } else { "A breeze 100.00" }
  })
}

test "a tie goes to the earlier bid, even if the clock is set back between the two" {
  is_restarted = each(false, true)
  with_server(() => {
    (_, gale, breeze, auction) = set_up_auction()
    wait(30m)
    expect bid(breeze, auction, [offer("A", 100, 0)]).status() == 204
    move_clock(-20m)
    if is_restarted {
      scenarios.kill()
      scenarios.start([])
    }

    expect bid(gale, auction, [offer("A", 100, 0)]).status() == 204
    wait(1h)
    expect winners(auction) == "A breeze 100.00"
  })
}

const a_alone: List<Offer> = [offer("A", 200, 0)]

// Gale and then breeze bid 200 for A. Returns gale and the auction's path.
fn set_up_tie() -> (TestClient, Text) {
  (_, gale, breeze, auction) = set_up_auction()
  for developer in [gale, breeze] { expect bid(developer, auction, a_alone).status() == 204 }
  wait(1s)
  (gale, auction)
}

test "sending the same bid again keeps its place in a tie, until closing" {
  // The first bid was sent with 200.00, and with no `one_of`.
  again = each(
    `{"offers": [{"plot": "A", "price": 200, "discount_per_step": 0}]}`,
    `{"offers": [{"plot": "A", "price": 200.00, "discount_per_step": 0.00}], "one_of": []}`,
  )
  with_server(() => {
    (gale, auction) = set_up_tie()
    sealed = gale.get("{auction}/bid").body
    expect gale.put("{auction}/bid", again).status() == 204
    expect gale.get("{auction}/bid").body == sealed

    wait(1h)
    expect winners(auction) == "A gale 200.00"
    expect is_conflict(gale.put("{auction}/bid", again), "closed")
  })
}

type Detour = adds_a_condition | withdraws | bids_more

test "any other bid gives up that place, and so does withdrawing" {
  detour = each(Detour.all)
  with_server(() => {
    (gale, auction) = set_up_tie()
    reply = match detour {
      :adds_a_condition => bid(gale, auction, a_alone, `"max_plots": 1`)
      :withdraws => gale.delete("{auction}/bid")
      :bids_more => bid(gale, auction, [offer("A", 201, 0)])
    }

    expect reply.status() == 204
    if detour is not :adds_a_condition { expect bid(gale, auction, a_alone).status() == 204 }
    wait(1h)
    expect winners(auction) == "A breeze 200.00"
  })
}

const a_and_b: List<Offer> = [offer("A", 200, 0), offer("B", 10, 0)]

// These all tie for A, and each differs from another in just one thing, or in its order.
const tied_bids: List<(List<Offer>, Text)> = [
  (a_and_b, ""),
  (a_alone, ""),
  (a_and_b.reversed(), ""),
  ([a_and_b[0], offer("B", 10.01, 0)], ""),
  ([a_and_b[0], offer("B", 10, 1)], ""),
  ([a_and_b[0], offer("B", 10, 0, max_lost_percent: 100)], ""),
  (a_and_b, `"max_plots": 16`),
  (a_and_b, `"one_of": [["A", "B"]]`),
  (a_and_b, `"one_of": [["B", "A"]]`),
]

test "of any two bids in a row, the second keeps the first's place exactly if they're the same" {
  first = each(0..tied_bids.size)
  with_server(() => {
    (agency, gale, breeze) = (log_in("agency"), sign_up("gale"), sign_up("breeze"))
    (first_offers, first_conditions) = tied_bids[first]
    auctions = tied_bids.map(((offers, conditions)) => {
      auction = announce(agency, [gale, breeze])
      expect bid(gale, auction, a_alone).status() == 204
      expect bid(gale, auction, first_offers, first_conditions).status() == 204
      expect bid(breeze, auction, a_alone).status() == 204
      expect bid(gale, auction, offers, conditions).status() == 204
      auction
    })

    wait(1h + 1m)
    for second, auction in auctions {
      expect winners(auction) == if second == first { "A gale 200.00" } else { "A breeze 200.00" }
    }
  })
}

test "whatever fails, a bid counts if it or a repeat that overlaps it is accepted" {
  with_server(() => {
    (_, gale, _, auction) = set_up_auction()
    expect bid(gale, auction, gale_offers).status() == 204
    replies = simulate(() => tasks.map_index(2, _ => bid(gale, auction, a_alone)))
    if replies.any(reply => reply.end is :status(204)) {
      expect gale.get("{auction}/bid").int_at("offers.size") == 1
    }
  })
}
