// Deciding an auction, and publishing its awards.
import server/scenarios { anonymous, wait }
import ../main { with_server }
import ../samples { offer }
import ./helpers { announce, bid, set_up_auction, wait_until, winners }

with scenarios

test "closing publishes the awards, with the discounts explained and the buffers named" {
  with_server(() => {
    (agency, gale, breeze, auction) = set_up_auction()
    _ = bid(gale, auction, [offer("B", 150, 40)])
    _ = bid(breeze, auction, [offer("A", 67.89, 0), offer("C", 120, 7.5)])
    expect anonymous().get(auction).text_at("status") == "open"
    expect agency.get("{auction}/awards").text_at("error") == "not_awarded"

    wait(1h)
    expect anonymous().get(auction).text_at("status") == "awarded"
    expect winners(auction) == "B gale 150.00, C breeze 97.50"
    published = anonymous().get("{auction}/awards")
    expect published.json_at("revenue") == "247.50"
    expect published.json_at("awards.1")
      == `{"plot":"C","developer":"breeze","bid":120.00,`
        + `"upwind":[{"plot":"B","lost_percent":18.00}],"lost_percent":18.00,"steps":3,`
        + `"discount_per_step":7.50,"discount":22.50,"price":97.50,"explanation":`
        + `"breeze bid 120.00 for C, which loses 18.00% of its wind (18.00% to B). `
        + `That is 3 whole steps of 5.00% at 7.50 each, so it gets 22.50 off and pays 97.50."}`
    expect published.json_at("empty_plots") == `[{"plot":"A","buffer_for":["B","C"]}]`
    expect not published.contains("67.89")
  })
}

test "each auction counts only its own bids, as they stood at closing" {
  with_server(() => {
    (agency, gale, breeze, auction) = set_up_auction()
    other = announce(agency)
    _ = bid(gale, auction, [offer("A", 300, 0), offer("C", 300, 0)])
    _ = bid(gale, auction, [offer("A", 100, 0)])
    _ = bid(breeze, auction, [offer("A", 200, 0)])
    _ = breeze.delete("{auction}/bid")

    wait(1h)
    expect winners(auction) == "A gale 100.00" and winners(other) == ""
  })
}

test "whatever fails during closing, the same awards are published" {
  with_server(() => {
    (_, gale, _, auction) = set_up_auction()
    _ = bid(gale, auction, [offer("A", 100, 1), offer("B", 90, 1)])
    wait_until(-1s)
    simulate(() => wait(3s))

    wait(15m)
    expect winners(auction) == "A gale 100.00, B gale 87.00"
  })
}
