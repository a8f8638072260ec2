// Cancelling an auction. Which reasons are good is tested in texts.tests.
import tasks
import time
import server/scenarios { anonymous, wait }
import ../main { with_server }
import ../samples { offer }
import ./helpers {
  admit, announce, bid, cancel, closing_time, gale_offers, is_conflict, is_deciding, log_in,
  readme_terms, set_up_auction, shipping_lane, sign_up, wait_until, winners,
}

with scenarios

test "the agency cancels an auction in public, whether or not anyone has bid" {
  has_bid = each(true, false)
  with_server(() => {
    (agency, gale, _, auction) = set_up_auction()
    if has_bid { expect bid(gale, auction, gale_offers).status() == 204 }
    expect not anonymous().get(auction).contains("cancellation")

    wait(5m)
    sent_at = Clock.now()
    reply = cancel(agency, auction)
    expect reply.status() == 200 and reply.text_at("status") == "cancelled"
    expect reply.text_at("cancellation.reason") == shipping_lane
    expect time.parse(reply.text_at("cancellation.cancelled_at")) is some(cancelled_at)
      and sent_at.ms() <= cancelled_at.ms() <= Clock.now().ms()
    expect anonymous().get(auction).body == reply.body
    expect anonymous().get("/auctions").text_at("auctions.0.status") == "cancelled"
  })
}

test "a cancelled auction takes no bid or bidder, but still shows those that it had" {
  with_server(() => {
    (agency, gale, _) = (log_in("agency"), sign_up("gale"), sign_up("breeze"))
    auction = announce(agency, [gale])
    expect bid(gale, auction, gale_offers).status() == 204
    sealed = gale.get("{auction}/bid").body
    expect cancel(agency, auction).status() == 200
    for pause in [0s, 2h] {
      wait(pause)
      expect is_conflict(bid(gale, auction, [offer("A", 300, 0)]), "cancelled")
      expect is_conflict(gale.delete("{auction}/bid"), "cancelled")
      expect is_conflict(admit(agency, auction, "breeze"), "cancelled")
      expect is_conflict(admit(agency, auction, "gale"), "cancelled")
      expect is_conflict(anonymous().get("{auction}/awards"), "cancelled")
      expect gale.get("{auction}/bid").body == sealed
      expect agency.get("{auction}/bidders").json_at("bidders") == `["gale"]`
    }
  })
}

test "a cancellation keeps its first reason and time, even after a restart" {
  with_server(() => {
    (agency, gale, _, auction) = set_up_auction()
    expect bid(gale, auction, gale_offers).status() == 204
    first = cancel(agency, auction).body
    wait(1m)
    expect is_conflict(cancel(agency, auction, "Second thoughts"), "cancelled")
    expect anonymous().get(auction).body == first

    scenarios.power_loss()
    scenarios.start([])
    expect anonymous().get(auction).body == first
  })
}

test "a cancelled auction awards nothing, and one that closes with it is unaffected" {
  with_server(() => {
    (agency, gale) = (log_in("agency"), sign_up("gale"))
    terms = readme_terms.replace(closing_time, time.format(Clock.now() + 10s))
    (first, second) = (announce(agency, [gale], terms), announce(agency, [gale], terms))
    for auction in [first, second] { expect bid(gale, auction, gale_offers).status() == 204 }

    expect cancel(agency, first).status() == 200
    wait(11s)
    expect anonymous().get(first).text_at("status") == "cancelled"
    expect is_conflict(anonymous().get("{first}/awards"), "cancelled")
    expect winners(second) == "A gale 200.00, C gale 180.00"
    expect not anonymous().get(second).contains("cancellation")
  })
}

test "nothing carries over from a cancelled auction to a new one" {
  with_server(() => {
    (agency, gale, _, cancelled) = set_up_auction()
    expect bid(gale, cancelled, gale_offers).status() == 204
    expect cancel(agency, cancelled).status() == 200
    auction = announce(agency)
    expect auction != cancelled and anonymous().get(auction).text_at("status") == "open"
    expect agency.get("{auction}/bidders").json_at("bidders") == "[]"
    expect gale.get("{auction}/bid").status() == 404
    refusal = bid(gale, auction, gale_offers)
    expect refusal.status() == 403 and refusal.text_at("error") == "not_admitted"
  })
}

test "a request to cancel takes the agency and a known auction" {
  with_server(() => {
    (agency, gale, _, auction) = set_up_auction()
    expect cancel(anonymous(), auction).status() == 401
    expect cancel(gale, auction).status() == 403
    expect cancel(agency, "/auctions/unknown").status() == 404
    expect anonymous().get(auction).text_at("status") == "open"
    expect bid(gale, auction, gale_offers).status() == 204
    expect cancel(agency, auction).status() == 200
  })
}

test "a request to cancel gets the first refusal that applies" {
  with_server(() => {
    (agency, gale, _, auction) = set_up_auction()
    expect bid(gale, auction, gale_offers).status() == 204
    expect cancel(agency, auction).status() == 200
    for bad_reason in ["", "\u{0}"] {
      expect cancel(anonymous(), "/auctions/unknown", bad_reason).status() == 401
      expect cancel(gale, "/auctions/unknown", bad_reason).status() == 403
      expect cancel(agency, "/auctions/unknown", bad_reason).status() == 404
      expect cancel(agency, auction, bad_reason).status() == 400
    }
  })
}

test "an auction can't be cancelled once its awards are published" {
  with_server(() => {
    (agency, gale, _, auction) = set_up_auction()
    expect bid(gale, auction, gale_offers).status() == 204
    wait(1h)
    (shown, awarded) = (anonymous().get(auction).body, anonymous().get("{auction}/awards").body)
    refusal = cancel(agency, auction)
    expect is_conflict(refusal, "awarded") and refusal.text_at("message").contains("published")
    expect anonymous().get(auction).body == shown
    expect anonymous().get("{auction}/awards").body == awarded
  })
}

test "of two cancellations that race with a bid, one is saved, and the bid only if it's accepted" {
  with_server(() => {
    (agency, gale, _, auction) = set_up_auction()
    replies = simulate(only: [], () => tasks.map_index(3, at => {
      if at == 2 { bid(gale, auction, gale_offers) } else { cancel(agency, auction, "Reason {at}") }
    }))

    saved = if replies[0].status() == 200 { 0 } else { 1 }
    expect anonymous().get(auction).body == replies[saved].body
    expect is_conflict(replies[1 - saved], "cancelled")
    if gale.get("{auction}/bid").status() == 200 {
      expect replies[2].status() == 204
    } else {
      expect is_conflict(replies[2], "cancelled")
    }
  })
}

// Returns as soon as a closing has queued its search, or a second after it's due.
fn wait_for_search() {
  wait_until(-1s)
  for _ in 0..2_000 {
    if is_deciding() { return }
    wait(1ms)
  }
}

test "an auction can be cancelled while it's being decided, and its job then ends" {
  with_server(() => {
    (agency, gale, _, auction) = set_up_auction()
    expect bid(gale, auction, gale_offers).status() == 204
    wait_for_search()
    expect is_deciding()
    reply = cancel(agency, auction)
    expect reply.status() == 200

    wait(1s)
    expect not is_deciding() and anonymous().get(auction).body == reply.body
    expect is_conflict(anonymous().get("{auction}/awards"), "cancelled")
  })
}

test "whatever fails, a cancellation that races with the awards ends with just one of them" {
  with_server(() => {
    (agency, gale, _, auction) = set_up_auction()
    expect bid(gale, auction, gale_offers).status() == 204
    wait_for_search()
    reply = simulate(() => {
      sent = cancel(agency, auction)
      wait(1s)
      sent
    })

    wait(15m)
    expect not is_deciding()
    shown = anonymous().get(auction)
    if reply.end is :status(200) { expect shown.body == reply.body }
    if shown.text_at("status") == "cancelled" {
      expect reply.end is not :status(409)
      expect is_conflict(anonymous().get("{auction}/awards"), "cancelled")
    } else {
      expect winners(auction) == "A gale 200.00, C gale 180.00"
    }
  })
}
