// What a bid's conditions do to the awards, and which ones are refused.
import json
import server/scenarios { Reply, TestClient, anonymous, wait }
import ../main { with_server }
import ../pricing { Offer }
import ../samples { offer }
import ../wind { Percentage }
import ./helpers { bid, readme_terms, set_up_auction, three_offers, winners }

with scenarios

// Waits until after closing, and returns the winners and the revenue.
fn outcome_of(auction: Str) -> Text {
  wait(1h)
  "{winners(auction)}: {anonymous().get("{auction}/awards").json_at("revenue")}"
}

test "max_plots can give a developer its second choice, until the bid is replaced" {
  offers: List<Offer> = [offer("A", 200, 0), offer("C", 190, 10)]
  (is_replaced, expected) = each(
    (false, "A breeze 170.00, C gale 180.00: 350.00"),
    (true, "A gale 200.00, C gale 180.00: 380.00"),
  )
  with_server(() => {
    (_, gale, breeze, auction) = set_up_auction()
    expect bid(gale, auction, offers, `"max_plots": 1`).status() == 204
    if is_replaced { expect bid(gale, auction, offers).status() == 204 }
    expect bid(breeze, auction, [offer("A", 170, 0)]).status() == 204
    expect outcome_of(auction) == expected
  })
}

test "max_plots may be above the published limit, which still applies" {
  offers: List<Offer> = [offer("A", 200, 0), offer("B", 190, 0), offer("C", 180, 0)]
  with_server(() => {
    (_, gale, _, auction) =
      set_up_auction(readme_terms.replace(`"plot_limit": 3`, `"plot_limit": 2`))
    expect bid(gale, auction, offers, `"max_plots": 3`).status() == 204
    expect outcome_of(auction) == "A gale 200.00, B gale 190.00: 390.00"
  })
}

test "a developer wins one plot from a group, and can set max_plots as well" {
  (conditions, expected) = each(
    (`"one_of": [["A", "B"]]`, "A breeze 150.00, B gale 190.00, C gale 100.00: 440.00"),
    (`"one_of": [["A", "B"]], "max_plots": 1`, "A breeze 150.00, B gale 190.00: 340.00"),
    (`"one_of": []`, "A gale 200.00, B gale 190.00, C gale 100.00: 490.00"),
  )
  with_server(() => {
    (_, gale, breeze, auction) = set_up_auction()
    expect bid(gale, auction, three_offers, conditions).status() == 204
    expect bid(breeze, auction, [offer("A", 150, 0)]).status() == 204
    expect outcome_of(auction) == expected
  })
}

test "a tie goes to the earlier bid, as far as its conditions allow" {
  offers = ["A", "B", "C"].map(plot => offer(plot, 100, 0))
  with_server(() => {
    (_, gale, breeze, auction) = set_up_auction()
    expect bid(gale, auction, offers, `"one_of": [["A", "B"]]`).status() == 204
    expect bid(breeze, auction, offers, `"max_plots": 1`).status() == 204
    expect outcome_of(auction) == "A gale 100.00, B breeze 100.00, C gale 100.00: 300.00"
  })
}

test "a plot stays empty to keep a neighbor within its max_lost_percent" {
  (most, expected) = each(
    (Percentage(6), "A breeze 100.00, C gale 290.00: 390.00"),
    (Percentage(5.99), "C gale 300.00: 300.00"),
    (Percentage(24), "A breeze 100.00, B breeze 120.00, C gale 260.00: 480.00"),
  )
  with_server(() => {
    (_, gale, breeze, auction) = set_up_auction()
    expect bid(gale, auction, [offer("C", 300, 10, max_lost_percent: most)]).status() == 204
    expect bid(breeze, auction, [offer("A", 100, 0), offer("B", 120, 0)]).status() == 204
    expect outcome_of(auction) == expected
  })
}

test "max_lost_percent counts the developer's own farms" {
  offers: List<Offer> = [offer("A", 100, 0), offer("B", 120, 0, max_lost_percent: 17.99)]
  with_server(() => {
    (_, gale, _, auction) = set_up_auction()
    expect bid(gale, auction, offers).status() == 204
    expect outcome_of(auction) == "B gale 120.00: 120.00"
  })
}

test "a developer reads back just the conditions that its latest bid set" {
  with_server(() => {
    (_, gale, _, auction) = set_up_auction()
    offers: List<Offer> = [offer("A", 200, 0), offer("B", 190, 0)]
    picky: List<Offer> = [offer("A", 200, 0, max_lost_percent: 0), offers[1]]
    conditions = `"max_plots":16,"one_of":[["B","A"]]`
    expect bid(gale, auction, picky, conditions).status() == 204
    expect gale.get("{auction}/bid").contains(`"offers":` + json.encode(picky) + "," + conditions)

    expect bid(gale, auction, offers).status() == 204
    for name in ["max_plots", "one_of", "max_lost_percent"] {
      expect not gale.get("{auction}/bid").contains(name)
    }
  })
}

// Sends bids whose conditions are malformed. Returns each reply, with some words that it should
// have.
fn send_malformed_bids(gale: TestClient, auction: Str) -> List<(Reply, Text)> {
  var replies = List<(Reply, Text)>()
  for most in ["0", "17", "1.5", "null", `"1"`] {
    replies.push((bid(gale, auction, three_offers, `"max_plots": ` + most), "max_plots"))
  }

  for most in ["-1", "100.01", "5.001", "null"] {
    offers =
      json.encode(three_offers).replace(`"plot":"C"`, `"plot":"C","max_lost_percent":` + most)
    replies.push((gale.put("{auction}/bid", `{"offers":` + offers + "}"), "max_lost_percent"))
  }

  one_of_mistakes = [
    (`[["A"]]`, "must name 2 to 16 plots"),
    (`[[]]`, "must name 2 to 16 plots"),
    (`[["A", "A"]]`, "no plot named twice"),
    (`[["A", "B"], ["B", "C"]]`, "no plot named twice"),
    (`[["A", "Z"]]`, "doesn't offer for"),
    (`["A", "B"]`, "one_of"),
    ("null", "one_of"),
  ]
  for (groups, words) in one_of_mistakes {
    replies.push((bid(gale, auction, three_offers, `"one_of": ` + groups), words))
  }

  without_c = bid(gale, auction, three_offers[..2], `"one_of": [["A", "C"]]`)
  replies.push((without_c, "doesn't offer for"))
  replies
}

test "a malformed condition is refused, and the earlier bid keeps its place" {
  with_server(() => {
    (_, gale, breeze, auction) = set_up_auction()
    expect bid(gale, auction, three_offers, `"one_of": [["A", "B"]]`).status() == 204
    sealed = gale.get("{auction}/bid").body
    _ = bid(breeze, auction, [offer("C", 100, 0)])
    for (refusal, words) in send_malformed_bids(gale, auction) {
      expect refusal.status() == 400 and refusal.text_at("message").contains(words)
    }

    scenarios.kill()
    scenarios.start([])
    expect gale.get("{auction}/bid").body == sealed
    expect gale.get("{auction}/bid").json_at("one_of") == `[["A","B"]]`

    wait(1h)
    expect winners(auction) == "A gale 200.00, C gale 100.00"
  })
}
