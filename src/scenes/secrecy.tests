// What others can learn of a bid.
//
// two_worlds plays a scene with a secret and without it, has the outsiders try every route in both,
// and compares the replies. It only tries a write that it has seen work, so each scene shows it
// those that it can't make work by itself. `stet test` lists any that's missed under "Not tested".
import server/scenarios { TestClient, anonymous, wait }
import server/two_worlds
import ../main { with_server }
import ../pricing { Offer }
import ../samples { offer }
import ../terms { Amount }
import ./helpers {
  admit, announce, bid, cancel, gale_offers, readme_terms, renew_password, set_up_auction,
  three_offers, winners,
}

with scenarios

// Does what `set_up_auction` does, and shows two_worlds a change of password.
fn set_up_secret(terms: Str = readme_terms) -> (TestClient, TestClient, TestClient, Text) {
  (agency, gale, breeze, auction) = set_up_auction(terms)
  (renew_password(agency), gale, breeze, auction)
}

// Shows two_worlds a bid and a withdrawal, which it can't make work once bidding has ended. A rival
// who guesses the secret this way mustn't learn that it's right.
fn show_a_withdrawal(rival: TestClient, auction: Str, offers: List<Offer>, conditions: Str = "") {
  expect bid(rival, auction, offers, conditions).status() == 204
  expect rival.delete("{auction}/bid").status() == 204
}

// Shows two_worlds a cancellation, which it can't make work once the awards are published.
fn show_a_cancellation(agency: TestClient) {
  expect cancel(agency, announce(agency, terms: readme_terms.replace("T10:00", "T12:00"))).status()
    == 200
}

test "nobody else can tell that gale has bid, not even the agency" {
  two_worlds.run(with_server, worlds => {
    (agency, gale, breeze, auction) = set_up_secret()
    _ = worlds.secretly(
      owner: gale,
      outsiders: [breeze, agency, anonymous()],
      () => bid(gale, auction, [offer("A", 100, 5)]),
    )
  })
}

test "no reply to another's write depends on gale's bid" {
  two_worlds.run(with_server, worlds => {
    (agency, gale, breeze, auction) = set_up_secret()
    _ = worlds.secretly(owner: gale, outsiders: [breeze, agency], () => {
      bid(gale, auction, [offer("A", 100, 5)])
    })

    for price in [99, 100, 101] { _ = bid(breeze, auction, [offer("A", Amount(price), 5)]) }
    _ = breeze.delete("{auction}/bid")
    _ = admit(agency, auction, "gale")
    _ = announce(agency)  // Its id mustn't count the bids.
  })
}

test "a losing bid stays secret after the awards" {
  two_worlds.run(with_server, worlds => {
    (agency, gale, breeze, auction) = set_up_secret()
    show_a_withdrawal(breeze, auction, [offer("A", 150, 5)])
    _ = bid(breeze, auction, [offer("A", 200, 5)])
    _ = worlds.secretly(
      owner: gale,
      outsiders: [breeze, agency, anonymous()],
      () => bid(gale, auction, [offer("A", 100, 5), offer("C", 49, 0)]),
    )

    wait(1h)
    expect winners(auction) == "A breeze 200.00"
    show_a_cancellation(agency)
  })
}

test "a winner's other offers stay secret, whatever made them lose" {
  (losing, limit) = each(
    (offer("B", 120, 3), "2"),  // Breeze bids more.
    (offer("C", 55, 2), "2"),   // Its discount takes it below the reserve.
    (offer("C", 90, 0), "1"),   // Gale is at its limit.
  )
  terms = readme_terms.replace(`"plot_limit": 3`, `"plot_limit": ` + limit)
  two_worlds.run(with_server, worlds => {
    (agency, gale, breeze, auction) = set_up_secret(terms)
    _ = worlds.secretly_either(
      owner: gale,
      outsiders: [breeze, agency, anonymous()],
      () => bid(gale, auction, [losing, offer("A", 100, 5)]),
      () => bid(gale, auction, [offer("A", 100, 5)]),
    )
    show_a_withdrawal(breeze, auction, [losing])
    _ = bid(breeze, auction, [offer("B", 150, 1)])

    wait(1h)
    expect winners(auction) == "A gale 100.00, B breeze 147.00"
    show_a_cancellation(agency)
  })
}

test "a bid stays secret when its auction is cancelled" {
  two_worlds.run(with_server, worlds => {
    (agency, gale, breeze, auction) = set_up_secret()
    _ = worlds.secretly(owner: gale, outsiders: [breeze, agency, anonymous()], () => {
      bid(gale, auction, gale_offers)
    })

    show_a_withdrawal(breeze, auction, gale_offers)
    expect cancel(agency, auction).status() == 200
    wait(1h)
  })
}

test "a winner's max_lost_percent is shown to nobody else" {
  two_worlds.run(with_server, worlds => {
    (agency, gale, breeze, auction) = set_up_secret()
    _ = worlds.secretly_either(
      owner: gale,
      outsiders: [breeze, agency, anonymous()],
      () => bid(gale, auction, [offer("C", 300, 10, max_lost_percent: 7.77)]),
      () => bid(gale, auction, [offer("C", 300, 10, max_lost_percent: 6)]),
    )
    show_a_withdrawal(breeze, auction, [offer("C", 300, 10, max_lost_percent: 7.77)])
    _ = bid(breeze, auction, [offer("A", 100, 0), offer("B", 120, 0)])

    wait(1h)
    expect winners(auction) == "A breeze 100.00, C gale 290.00"
    show_a_cancellation(agency)
  })
}

test "a winner's max_plots and one_of are shown to nobody else" {
  conditions = each(`"max_plots": 2`, `"one_of": [["A", "B"]]`)
  two_worlds.run(with_server, worlds => {
    (agency, gale, breeze, auction) = set_up_secret()
    _ = worlds.secretly_either(
      owner: gale,
      outsiders: [breeze, agency, anonymous()],
      () => bid(gale, auction, three_offers, conditions),
      () => bid(gale, auction, three_offers),
    )
    show_a_withdrawal(breeze, auction, three_offers, conditions)
    _ = bid(breeze, auction, [offer("A", 250, 0)])

    wait(1h)
    expect winners(auction) == "A breeze 250.00, B gale 190.00, C gale 100.00"
    show_a_cancellation(agency)
  })
}

test "only its developer reads a max_lost_percent, before and after closing" {
  with_server(() => {
    (agency, gale, breeze, auction) = set_up_auction()
    _ = bid(gale, auction, [offer("C", 300, 10, max_lost_percent: 7.77)])
    _ = bid(breeze, auction, [offer("A", 100, 0), offer("B", 120, 0)])
    for status in ["open", "awarded"] {
      expect anonymous().get(auction).text_at("status") == status
      expect gale.get("{auction}/bid").json_at("offers.0.max_lost_percent") == "7.77"
      for outsider in [breeze, agency, anonymous()] {
        expect not outsider.get("/auctions").contains("7.77")
        for route in ["", "/bid", "/bidders", "/awards"] {
          expect not outsider.get("{auction}{route}").contains("7.77")
        }
      }

      wait(1h)
    }
  })
}
