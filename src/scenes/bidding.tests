// Sealing, replacing and withdrawing a bid, up to the moment of closing.
import tasks
import server/scenarios { Reply, TestClient, move_clock, wait }
import ../main { with_server }
import ../samples { offer }
import ./helpers { announce, bid, log_in, set_up_auction, sign_up, wait_until, winners }

with scenarios

test "a developer can replace or withdraw its bid until closing" {
  with_server(() => {
    (_, gale, _, auction) = set_up_auction()
    expect bid(gale, auction, [offer("A", 100, 5)]).status() == 204
    expect gale.delete("{auction}/bid").status() == 204
    expect gale.get("{auction}/bid").status() == 404
    expect gale.delete("{auction}/bid").status() == 404

    expect bid(gale, auction, [offer("A", 100, 5)]).status() == 204
    expect bid(gale, auction, [offer("C", 90.5, 2)]).status() == 204
    wait(1h)
    expect bid(gale, auction, [offer("C", 99, 2)]).text_at("error") == "closed"
    expect gale.delete("{auction}/bid").text_at("error") == "closed"
    expect gale.get("{auction}/bid").json_at("offers")
      == `[{"plot":"C","price":90.50,"discount_per_step":2.00}]`
  })
}

test "a bid takes an admission, and one offer each for plots on the map" {
  with_server(() => {
    (agency, gale, _, auction) = set_up_auction()
    other = announce(agency)
    expect bid(gale, other, [offer("A", 100, 5)]).text_at("error") == "not_admitted"
    expect bid(gale, auction, [offer("Z", 100, 5)]).text_at("error") == "unknown_plot"
    expect bid(gale, auction, [offer("A", 100, 5), offer("A", 90, 0)]).status() == 400
    expect bid(gale, auction, []).status() == 400

    surcharge = `{"offers":[{"plot":"A","price":100,"discount_per_step":-1}]}`
    expect gale.put("{auction}/bid", surcharge).status() == 400
    expect gale.get("{auction}/bid").status() == 404
  })
}

test "setting the clock back doesn't reopen an auction" {
  with_server(() => {
    (_, gale, _, auction) = set_up_auction()
    wait(1h)
    move_clock(-30m)
    expect bid(gale, auction, [offer("A", 100, 0)]).text_at("error") == "closed"
  })
}

const plot_names: List<Text> = ["A", "B", "C"]

// Three developers each bid for a plot of their own, at the same time.
fn bid_at_once(developers: [TestClient], auction: Str, spacing: Duration) -> List<Reply> {
  tasks.map_index(3, at => {
    wait(spacing * at)
    bid(developers[at], auction, [offer(plot_names[at], 100, 1)])
  })
}

test "a bid that races with closing counts exactly if it was accepted" {
  with_server(() => {
    developers = ["gale", "breeze", "squall"].map(name => sign_up(name))
    auction = announce(log_in("agency"), developers)
    wait_until(-1s - 1ms)
    replies = simulate(only: [], () => bid_at_once(developers, auction, spacing: 1s))

    wait(1m)
    expect replies[0].status() == 204 and replies[2].status() == 409
    for at, reply in replies {
      expect reply.status() == if winners(auction).contains(plot_names[at]) { 204 } else { 409 }
    }
  })
}

test "whatever fails during bidding, an accepted bid counts" {
  with_server(() => {
    developers = ["gale", "breeze", "squall"].map(name => sign_up(name))
    auction = announce(log_in("agency"), developers)
    replies = simulate(() => bid_at_once(developers, auction, spacing: 0s))

    wait_until(1s)  // A fault may have set the clock back.
    for at, reply in replies {
      if reply.end is :status(204) { expect winners(auction).contains(plot_names[at]) }
    }
  })
}
