// Sealing, replacing and withdrawing a bid, up to the moment of closing.
import tasks
import server/scenarios { Reply, TestClient, anonymous, move_clock, wait }
import ../main { with_server }
import ../pricing { Offer }
import ../samples { offer }
import ./helpers {
  announce, bid, cancel, is_conflict, is_refusal, log_in, set_up_auction, sign_up, wait_until,
  winners,
}

with scenarios

test "a developer can replace or withdraw its bid until closing" {
  with_server(() => {
    (_, gale, _, auction) = set_up_auction()
    expect bid(gale, auction, [offer("A", 100, 5)]).status() == 204
    expect gale.delete("{auction}/bid").status() == 204
    expect gale.get("{auction}/bid").status() == 404
    expect gale.delete("{auction}/bid").status() == 404

    expect bid(gale, auction, [offer("A", 100, 5)]).status() == 204
    expect bid(gale, auction, [offer("C", 90.5, 2)]).status() == 204
    wait(1h)
    expect bid(gale, auction, [offer("C", 99, 2)]).text_at("error") == "closed"
    expect gale.delete("{auction}/bid").text_at("error") == "closed"
    expect gale.get("{auction}/bid").json_at("offers")
      == `[{"plot":"C","price":90.50,"discount_per_step":2.00}]`
  })
}

test "a bid takes an admission, and one offer each for plots on the map" {
  with_server(() => {
    (agency, gale, _, auction) = set_up_auction()
    other = announce(agency)
    expect bid(gale, other, [offer("A", 100, 5)]).text_at("error") == "not_admitted"
    expect bid(gale, auction, [offer("Z", 100, 5)]).text_at("error") == "unknown_plot"
    expect bid(gale, auction, [offer("A", 100, 5), offer("A", 90, 0)]).status() == 400
    expect bid(gale, auction, []).status() == 400

    surcharge = `{"offers":[{"plot":"A","price":100,"discount_per_step":-1}]}`
    expect gale.put("{auction}/bid", surcharge).status() == 400
    expect gale.get("{auction}/bid").status() == 404
  })
}

test "a price has two decimal places, and is at most a trillion" {
  with_server(() => {
    (_, gale, _, auction) = set_up_auction()
    for (price, status) in [("1000000000000", 204), ("1000000000000.01", 400), ("200.001", 400)] {
      body = `{"offers": [{"plot": "A", "discount_per_step": 0, "price": ` + price + "}]}"
      expect gale.put("{auction}/bid", body).status() == status
    }
  })
}

test "a bid gets the first refusal that applies" {
  off_the_map: List<Offer> = [offer("Z", 200, 0)]
  with_server(() => {
    (agency, gale, breeze) = (log_in("agency"), sign_up("gale"), sign_up("breeze"))
    auction = announce(agency, [gale])
    expect bid(anonymous(), auction, off_the_map).status() == 401
    expect bid(gale, "/auctions/unknown", off_the_map).status() == 404
    expect is_refusal(bid(breeze, auction, off_the_map), 403, "not_admitted")
    expect is_refusal(bid(gale, auction, off_the_map), 400, "unknown_plot")
    expect is_refusal(bid(agency, auction, [offer("A", 200, 0)]), 403, "not_admitted")
    for path in [auction, "/auctions/unknown"] { expect bid(gale, path, []).status() == 400 }

    wait(1h)
    for developer in [breeze, gale] {
      expect is_conflict(bid(developer, auction, off_the_map), "closed")
    }

    expect is_conflict(bid(agency, auction, [offer("A", 200, 0)]), "closed")
    expect bid(gale, auction, []).status() == 400
  })
}

test "a bid that repeats an idempotency-key gets its first reply, and seals nothing" {
  offers: List<Offer> = [offer("A", 200, 0)]
  with_server(() => {
    (agency, gale, _, auction) = set_up_auction()
    with_key = gale.with_header("idempotency-key", "first-bid")
    expect bid(with_key, auction, offers).status() == 204
    expect gale.delete("{auction}/bid").status() == 204
    expect bid(with_key, auction, offers).status() == 204
    expect gale.get("{auction}/bid").status() == 404

    expect cancel(agency, auction).status() == 200
    expect bid(with_key, auction, offers).status() == 204
    expect is_conflict(bid(gale, auction, offers), "cancelled")
  })
}

test "setting the clock back doesn't reopen an auction" {
  with_server(() => {
    (_, gale, _, auction) = set_up_auction()
    wait(1h)
    move_clock(-30m)
    expect bid(gale, auction, [offer("A", 100, 0)]).text_at("error") == "closed"
  })
}

const plot_names: List<Text> = ["A", "B", "C"]

// Three developers each bid for a plot of their own, at the same time.
fn bid_at_once(developers: [TestClient], auction: Str, spacing: Duration) -> List<Reply> {
  tasks.map_index(3, at => {
    wait(spacing * at)
    bid(developers[at], auction, [offer(plot_names[at], 100, 1)])
  })
}

test "a bid that races with closing counts exactly if it was accepted" {
  with_server(() => {
    developers = ["gale", "breeze", "squall"].map(name => sign_up(name))
    auction = announce(log_in("agency"), developers)
    wait_until(-1s - 1ms)
    replies = simulate(only: [], () => bid_at_once(developers, auction, spacing: 1s))

    wait(1m)
    expect replies[0].status() == 204 and replies[2].status() == 409
    for at, reply in replies {
      expect reply.status() == if winners(auction).contains(plot_names[at]) { 204 } else { 409 }
    }
  })
}

test "whatever fails during bidding, an accepted bid counts" {
  with_server(() => {
    developers = ["gale", "breeze", "squall"].map(name => sign_up(name))
    auction = announce(log_in("agency"), developers)
    replies = simulate(() => bid_at_once(developers, auction, spacing: 0s))

    wait_until(1s)  // A fault may have set the clock back.
    for at, reply in replies {
      if reply.end is :status(204) { expect winners(auction).contains(plot_names[at]) }
    }
  })
}
