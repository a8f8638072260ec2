// Which titles, plot names and reasons are accepted.
import json
import server/scenarios { anonymous, wait }
import ../main { with_saved_data, with_server }
import ../samples { offer }
import ../terms { Terms }
import ./helpers {
  admit, announce, bid, cancel, gale_offers, log_in, set_up_auction, sign_up, terms_named, winners,
}

with scenarios

test "a title or a plot's name that can't be read or told apart is refused" {
  with_server(() => {
    agency = log_in("agency")
    for title in [" ", "\u{200b}", "a\nb"] {
      expect agency.post("/auctions", terms_named(title, ["A"])).status() == 400
    }

    for name in [" ", "A ", " A", "A\u{200b}", "A\u{0}"] {
      expect agency.post("/auctions", terms_named("Bank", ["B", name])).status() == 400
    }

    expect anonymous().get("/auctions").int_at("auctions.size") == 0
    good = terms_named("Bank", ["North 1", "Île 2", "A", "a"])
    expect agency.post("/auctions", good).status() == 201
  })
}

test "a title has at most 200 bytes, and a plot's name 80" {
  (title, name) = ("ø".repeat(100), "ø".repeat(40))
  with_server(() => {
    agency = log_in("agency")
    expect agency.post("/auctions", terms_named(title, [name])).status() == 201
    expect agency.post("/auctions", terms_named(title + "a", [name])).status() == 400
    expect agency.post("/auctions", terms_named(title, [name + "a"])).status() == 400
  })
}

test "a reason is shown as it was sent" {
  reason = each(
    "x",
    "  <b>\"No\" permit</b>\n",
    "First line\nSecond line",
    "a".repeat(500),
    "ø".repeat(250),
  )
  with_server(() => {
    agency = log_in("agency")
    auction = announce(agency)
    expect cancel(agency, auction, reason).status() == 200
    expect anonymous().get(auction).text_at("cancellation.reason") == reason
  })
}

test "a reason needs 1 to 500 bytes, with more than white space and control characters" {
  with_server(() => {
    (agency, gale, _, auction) = set_up_auction()
    for body in ["", `{}`, `{"reason": null}`, `{"reason": 5}`] {
      expect agency.post("{auction}/cancel", body).status() == 400
    }

    for reason in ["", "   ", "\t\r\n", "\u{a0}\u{3000}", "\u{200b}", "\u{0}"] {
      expect cancel(agency, auction, reason).status() == 400
    }

    for too_long in ["a".repeat(501), "ø".repeat(251)] {
      expect cancel(agency, auction, too_long).status() == 400
    }

    expect anonymous().get(auction).text_at("status") == "open"
    expect bid(gale, auction, gale_offers).status() == 204
    expect cancel(agency, auction).status() == 200
  })
}

// The built server wrote this journal before such texts were refused. It has an open auction titled
// " ", and a newer one that was cancelled.
const blank_names: [u8] = embed "../../test/data/blank-names.state"

test "saved auctions with such texts still open and work" {
  with_saved_data(blank_names, () => {
    listed = anonymous().get("/auctions")
    cancelled = "/auctions/{listed.text_at("auctions.0.id")}"
    expect anonymous().get(cancelled).text_at("cancellation.reason") == "\u{0}"
    auction = "/auctions/{listed.text_at("auctions.1.id")}"
    expect anonymous().get(auction).json_at("terms")
      == json.encode(json.decode<Terms>(terms_named(" ", ["A", "A ", " "])))

    gale = sign_up("gale")
    expect admit(log_in("agency2"), auction, "gale").status() == 204
    expect bid(gale, auction, [offer("A ", 200, 0)]).status() == 204
    wait(1h)
    expect winners(auction) == "A  gale 200.00"
  })
}
