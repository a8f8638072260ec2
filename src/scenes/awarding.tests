// Deciding an auction, and publishing its awards.
import json
import server/scenarios { anonymous, wait }
import ../main { with_server }
import ../samples { offer }
import ../terms { Terms }
import ../wind { Plot, Rose }
import ./helpers { announce, bid, readme_terms, set_up_auction, wait_until, winners }

with scenarios

test "closing publishes the awards, with the discounts explained and the buffers named" {
  with_server(() => {
    (agency, gale, breeze, auction) = set_up_auction()
    _ = bid(gale, auction, [offer("B", 150, 40)])
    _ = bid(breeze, auction, [offer("A", 67.89, 0), offer("C", 120, 7.5)])
    expect anonymous().get(auction).text_at("status") == "open"
    expect agency.get("{auction}/awards").text_at("error") == "not_awarded"

    wait(1h)
    expect anonymous().get(auction).text_at("status") == "awarded"
    expect winners(auction) == "B gale 150.00, C breeze 97.50"
    published = anonymous().get("{auction}/awards")
    expect published.json_at("revenue") == "247.50"
    expect published.json_at("awards.1")
      == `{"plot":"C","developer":"breeze","bid":120.00,`
        + `"upwind":[{"plot":"B","lost_percent":18.00}],"lost_percent":18.00,"steps":3,`
        + `"discount_per_step":7.50,"discount":22.50,"price":97.50,"explanation":`
        + `"breeze bid 120.00 for C, which loses 18.00% of its wind (18.00% to B). `
        + `That is 3 whole steps of 5.00% at 7.50 each, so it gets 22.50 off and pays 97.50."}`
    expect published.json_at("empty_plots") == `[{"plot":"A","buffer_for":["B","C"]}]`
    expect not published.contains("67.89")
  })
}

// The README's terms with two winds, a diagonal neighbor and a plot that's out of reach.
fn scattered_terms() -> Text {
  var terms = json.decode<Terms>(readme_terms)
  terms.site.plots = [
    Plot { name: "A", east: 0, north: 0 },
    Plot { name: "B", east: 1_000, north: 1_000 },
    Plot { name: "C", east: -1_000, north: 0 },
    Plot { name: "D", east: 9_000, north: 0 },
  ]
  terms.site.wind_from = Rose { sw: 60, w: 40 }
  json.encode(terms)
}

test "an empty plot is a buffer for just the awarded plots that it would take wind from" {
  with_server(() => {
    (_, gale, breeze, auction) = set_up_auction(scattered_terms())
    expect anonymous().get(auction).json_at("shadows")
      == `[{"plot":"A","upwind_plot":"C","lost_percent":9.60},`
        + `{"plot":"B","upwind_plot":"A","lost_percent":10.42},`
        + `{"plot":"B","upwind_plot":"C","lost_percent":2.53}]`
    expect bid(gale, auction, [offer("A", 100, 0)]).status() == 204
    expect bid(breeze, auction, [offer("B", 200, 15)]).status() == 204

    wait(1h)
    expect winners(auction) == "A gale 100.00, B breeze 170.00"
    published = anonymous().get("{auction}/awards")
    expect published.int_at("awards.1.steps") == 2 and published.json_at("revenue") == "270.00"
    expect published.json_at("empty_plots")
      == `[{"plot":"C","buffer_for":["A","B"]},{"plot":"D","buffer_for":[]}]`
  })
}

test "with no bids, every plot is empty and a buffer for nothing" {
  with_server(() => {
    (_, _, _, auction) = set_up_auction(scattered_terms())
    wait(1h)
    expect anonymous().get("{auction}/awards").body
      == `{"revenue":0.00,"awards":[],"empty_plots":[{"plot":"A","buffer_for":[]},`
        + `{"plot":"B","buffer_for":[]},{"plot":"C","buffer_for":[]},{"plot":"D","buffer_for":[]}]}`
  })
}

test "each auction counts only its own bids, as they stood at closing" {
  with_server(() => {
    (agency, gale, breeze, auction) = set_up_auction()
    other = announce(agency)
    _ = bid(gale, auction, [offer("A", 300, 0), offer("C", 300, 0)])
    _ = bid(gale, auction, [offer("A", 100, 0)])
    _ = bid(breeze, auction, [offer("A", 200, 0)])
    _ = breeze.delete("{auction}/bid")

    wait(1h)
    expect winners(auction) == "A gale 100.00" and winners(other) == ""
  })
}

test "whatever fails during closing, the same awards are published" {
  with_server(() => {
    (_, gale, _, auction) = set_up_auction()
    _ = bid(gale, auction, [offer("A", 100, 1), offer("B", 90, 1)])
    wait_until(-1s)
    simulate(() => wait(3s))

    wait(15m)
    expect winners(auction) == "A gale 100.00, B gale 87.00"
  })
}
