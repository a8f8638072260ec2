// Starts the server for the scenes in src/scenes/, and tests all of its routes at once.
import json
import tasks
import time
import server/access_test { Customer }
import server/request_search
import server/scenarios { anonymous, wait }
import ./pricing { Offer }
import ./samples { offer }
import ./scenes/helpers {
  admit, announce, bid, cancel, closing_time, gale_offers, is_conflict, is_deciding, log_in,
  readme_terms, renew_password, set_up_auction, shipping_lane, sign_up, wait_until, winners,
}
import ./terms { Terms }
import ./wind { Plot }

pub fn with_server(scene: fn()) {
  scenarios.run(main, settings: ["AGENCY_NAME=agency", "AGENCY_PASSWORD=agency password"], scene)
}

test "the agency cancels an auction in public, whether or not anyone has bid" with scenarios {
  has_bid = each(true, false)
  with_server(() => {
    (agency, gale, _, auction) = set_up_auction()
    if has_bid { expect bid(gale, auction, gale_offers).status() == 204 }
    expect not anonymous().get(auction).contains("cancellation")

    wait(5m)
    sent_at = Clock.now()
    reply = cancel(agency, auction)
    expect reply.status() == 200 and reply.text_at("status") == "cancelled"
    expect reply.text_at("cancellation.reason") == shipping_lane
    expect time.parse(reply.text_at("cancellation.cancelled_at")) is some(cancelled_at)
      and sent_at.ms() <= cancelled_at.ms() <= Clock.now().ms()
    expect anonymous().get(auction).body == reply.body
    expect anonymous().get("/auctions").text_at("auctions.0.status") == "cancelled"
  })
}

test "a cancelled auction takes no bid or bidder, but still shows those that it had"
    with scenarios {
  with_server(() => {
    (agency, gale, _) = (log_in("agency"), sign_up("gale"), sign_up("breeze"))
    auction = announce(agency, [gale])
    expect bid(gale, auction, gale_offers).status() == 204
    sealed = gale.get("{auction}/bid").body
    expect cancel(agency, auction).status() == 200
    for pause in [0s, 2h] {
      wait(pause)
      expect is_conflict(bid(gale, auction, [offer("A", 300, 0)]), "cancelled")
      expect is_conflict(gale.delete("{auction}/bid"), "cancelled")
      expect is_conflict(admit(agency, auction, "breeze"), "cancelled")
      expect is_conflict(admit(agency, auction, "gale"), "cancelled")
      expect is_conflict(anonymous().get("{auction}/awards"), "cancelled")
      expect gale.get("{auction}/bid").body == sealed
      expect agency.get("{auction}/bidders").json_at("bidders") == `["gale"]`
    }
  })
}

test "a cancellation keeps its first reason and time, even after a restart" with scenarios {
  with_server(() => {
    (agency, gale, _, auction) = set_up_auction()
    expect bid(gale, auction, gale_offers).status() == 204
    first = cancel(agency, auction).body
    wait(1m)
    expect is_conflict(cancel(agency, auction, "Second thoughts"), "cancelled")
    expect anonymous().get(auction).body == first

    scenarios.power_loss()
    scenarios.start([])
    expect anonymous().get(auction).body == first
  })
}

test "a cancelled auction awards nothing, and one that closes with it is unaffected"
    with scenarios {
  with_server(() => {
    (agency, gale) = (log_in("agency"), sign_up("gale"))
    terms = readme_terms.replace(closing_time, time.format(Clock.now() + 10s))
    (first, second) = (announce(agency, [gale], terms), announce(agency, [gale], terms))
    for auction in [first, second] { expect bid(gale, auction, gale_offers).status() == 204 }

    expect cancel(agency, first).status() == 200
    wait(11s)
    expect anonymous().get(first).text_at("status") == "cancelled"
    expect is_conflict(anonymous().get("{first}/awards"), "cancelled")
    expect winners(second) == "A gale 200.00, C gale 180.00"
    expect not anonymous().get(second).contains("cancellation")
  })
}

test "a request to cancel takes the agency, a known auction and a good reason" with scenarios {
  with_server(() => {
    (agency, gale, _, auction) = set_up_auction()
    expect cancel(anonymous(), auction).status() == 401
    expect cancel(gale, auction).status() == 403
    for body in ["", `{}`, `{"reason": null}`, `{"reason": 5}`] {
      expect agency.post("{auction}/cancel", body).status() == 400
    }

    for reason in [
      "",
      "   ",
      "\t\r\n",
      "\u{a0}\u{3000}",
      "\u{200b}",
      "a".repeat(501),
      "ø".repeat(251),
    ] {
      expect cancel(agency, auction, reason).status() == 400
    }

    expect cancel(agency, "/auctions/unknown").status() == 404
    expect anonymous().get(auction).text_at("status") == "open"
    expect bid(gale, auction, gale_offers).status() == 204
    expect cancel(agency, auction, "a".repeat(500)).status() == 200
  })
}

test "a request to cancel gets the first refusal that applies" with scenarios {
  with_server(() => {
    (agency, gale, _, auction) = set_up_auction()
    expect bid(gale, auction, gale_offers).status() == 204
    expect cancel(agency, auction).status() == 200
    expect cancel(anonymous(), "/auctions/unknown", "").status() == 401
    expect cancel(gale, "/auctions/unknown", "").status() == 403
    expect cancel(agency, "/auctions/unknown", "").status() == 404
    expect cancel(agency, auction, "").status() == 400
  })
}

test "a reason is shown as it was sent" with scenarios {
  reason = each("x", "  <b>\"No\" permit</b>\n", "ø".repeat(250))
  with_server(() => {
    agency = log_in("agency")
    auction = announce(agency)
    expect cancel(agency, auction, reason).status() == 200
    expect anonymous().get(auction).text_at("cancellation.reason") == reason
  })
}

test "nothing carries over from a cancelled auction to a new one" with scenarios {
  with_server(() => {
    (agency, gale, _, cancelled) = set_up_auction()
    expect bid(gale, cancelled, gale_offers).status() == 204
    expect cancel(agency, cancelled).status() == 200
    auction = announce(agency)
    expect auction != cancelled and anonymous().get(auction).text_at("status") == "open"
    expect agency.get("{auction}/bidders").json_at("bidders") == "[]"
    expect gale.get("{auction}/bid").status() == 404
    refusal = bid(gale, auction, gale_offers)
    expect refusal.status() == 403 and refusal.text_at("error") == "not_admitted"
  })
}

test "an auction can't be cancelled once its awards are published" with scenarios {
  with_server(() => {
    (agency, gale, _, auction) = set_up_auction()
    expect bid(gale, auction, gale_offers).status() == 204
    wait(1h)
    (shown, awarded) = (anonymous().get(auction).body, anonymous().get("{auction}/awards").body)
    refusal = cancel(agency, auction)
    expect is_conflict(refusal, "awarded") and refusal.text_at("message").contains("published")
    expect anonymous().get(auction).body == shown
    expect anonymous().get("{auction}/awards").body == awarded
  })
}

test "of two cancellations that race with a bid, one is saved, and the bid only if it's accepted"
    with scenarios {
  with_server(() => {
    (agency, gale, _, auction) = set_up_auction()
    replies = simulate(only: [], () => tasks.map_index(3, at => {
      if at == 2 { bid(gale, auction, gale_offers) } else { cancel(agency, auction, "Reason {at}") }
    }))

    saved = if replies[0].status() == 200 { 0 } else { 1 }
    expect anonymous().get(auction).body == replies[saved].body
    expect is_conflict(replies[1 - saved], "cancelled")
    if gale.get("{auction}/bid").status() == 200 {
      expect replies[2].status() == 204
    } else {
      expect is_conflict(replies[2], "cancelled")
    }
  })
}

// Returns as soon as a closing has queued its search, or a second after it's due.
fn wait_for_search() {
  wait_until(-1s)
  for _ in 0..2_000 {
    if is_deciding() { return }
    wait(1ms)
  }
}

test "an auction can be cancelled while it's being decided, and its job then ends" with scenarios {
  with_server(() => {
    (agency, gale, _, auction) = set_up_auction()
    expect bid(gale, auction, gale_offers).status() == 204
    wait_for_search()
    expect is_deciding()
    reply = cancel(agency, auction)
    expect reply.status() == 200

    wait(1s)
    expect not is_deciding() and anonymous().get(auction).body == reply.body
    expect is_conflict(anonymous().get("{auction}/awards"), "cancelled")
  })
}

test "whatever fails, a cancellation that races with the awards ends with just one of them"
    with scenarios {
  with_server(() => {
    (agency, gale, _, auction) = set_up_auction()
    expect bid(gale, auction, gale_offers).status() == 204
    wait_for_search()
    reply = simulate(() => {
      sent = cancel(agency, auction)
      wait(1s)
      sent
    })

    wait(15m)
    expect not is_deciding()
    shown = anonymous().get(auction)
    if reply.end is :status(200) { expect shown.body == reply.body }
    if shown.text_at("status") == "cancelled" {
      expect reply.end is not :status(409)
      expect is_conflict(anonymous().get("{auction}/awards"), "cancelled")
    } else {
      expect winners(auction) == "A gale 200.00, C gale 180.00"
    }
  })
}

// Returns the README's terms with these texts.
fn terms_named(title: Str, plots: [Text]) -> Text {
  var terms = json.decode<Terms>(readme_terms)
  terms.title = title
  terms.site.plots =
    List.filled_by(plots.size, at => Plot { name: plots[at], east: 1_000 * at, north: 0 })
  json.encode(terms)
}

test "a title or a plot's name that can't be read or told apart is refused" with scenarios {
  with_server(() => {
    agency = log_in("agency")
    for title in [" ", "\u{200b}", "a\nb"] {
      expect agency.post("/auctions", terms_named(title, ["A"])).status() == 400
    }

    for name in [" ", "A ", " A", "A\u{200b}", "A\u{0}"] {
      expect agency.post("/auctions", terms_named("Bank", ["B", name])).status() == 400
    }

    expect anonymous().get("/auctions").int_at("auctions.size") == 0
    good = terms_named("Bank", ["North 1", "Île 2", "A", "a"])
    expect agency.post("/auctions", good).status() == 201
  })
}

test "a reason needs more than white space and control characters" with scenarios {
  with_server(() => {
    agency = log_in("agency")
    auction = announce(agency)
    expect cancel(agency, "/auctions/unknown", "\u{0}").status() == 404
    expect cancel(agency, auction, "\u{0}").status() == 400
    expect cancel(agency, auction, "First line\nSecond line").status() == 200
    expect cancel(agency, auction, "\u{0}").status() == 400
  })
}

// The built server wrote this journal before such texts were refused. It has an open auction titled
// " ", and a newer one that was cancelled. Its real password hash doesn't work in a scene.
const blank_names: [u8] = embed "../test/data/blank-names.state"

test "saved auctions with such texts still open and work" with scenarios {
  settings: List<Text> = ["AGENCY_NAME=agency2", "AGENCY_PASSWORD=agency2 password"]
  scenarios.run(main, settings: settings, files: [("data/state.1", blank_names)], () => {
    listed = anonymous().get("/auctions")
    cancelled = "/auctions/{listed.text_at("auctions.0.id")}"
    expect anonymous().get(cancelled).text_at("cancellation.reason") == "\u{0}"
    auction = "/auctions/{listed.text_at("auctions.1.id")}"
    expect anonymous().get(auction).json_at("terms") == terms_named(" ", ["A", "A ", " "])

    gale = sign_up("gale")
    expect admit(log_in("agency2"), auction, "gale").status() == 204
    expect bid(gale, auction, [offer("A ", 200, 0)]).status() == 204
    wait(1h)
    expect winners(auction) == "A  gale 200.00"
  })
}

// The tests below find each route by themselves, starting from this developer.
fn set_up_developer(name: Str) -> Customer {
  agency = log_in("agency")
  fourth_plot = `"plots": [{"name": "D", "east": 0, "north": 1000},`
  developer = renew_password(sign_up(name))
  auction = announce(agency, [developer], readme_terms.replace(`"plots": [`, fourth_plot))
  offers: List<Offer> = [
    offer("A", 100, 5),
    offer("B", 80, 10, max_lost_percent: 18),
    offer("C", 70, 0),
    offer("D", 60, 0),
  ]
  conditions = `"max_plots": 2, "one_of": [["A", "D"], ["B", "C"]]`
  _ = bid(developer, auction, offers, conditions)
  Customer {
    people: [developer],
    staff: [agency],
    staff_only: ["POST /auctions", "POST /auctions/:id/cancel", "/auctions/:id/bidders/*"],
  }
}

test "each route keeps developers apart" with scenarios {
  set_time_limit(5m)

  // Auctions and their awards are public.
  access_test.run(with_server, set_up_developer, [
    :shared("GET /auctions"),
    :shared("GET /auctions/:id"),
    :shared("GET /auctions/:id/awards"),
  ])
}

test "no sequence of requests breaks a rule" (seed: request_search.Seed) with scenarios {
  request_search.run(with_server, seed, set_up_developer)
}
