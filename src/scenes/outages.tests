// An outage at closing, and the hold that follows it.
import time
import server/scenarios { TestClient, anonymous, move_clock, wait }
import ../main { with_server }
import ../samples { offer }
import ./helpers {
  announce, bid, cancel, gale_offers, is_conflict, is_deciding, log_in, set_up_auction, sign_up,
  wait_until, winners,
}

with scenarios

type Outage = killed | power_lost | disk_full | syncs_fail

// Nothing can be saved between these two times, which count from closing. The server then has a
// second to catch up.
fn suffer(outage: Outage, from: Duration, until: Duration) {
  wait_until(from)
  match outage {
    :killed => scenarios.kill()
    :power_lost => scenarios.power_loss()
    :disk_full => scenarios.set_disk_fault(:full)
    :syncs_fail => scenarios.set_disk_fault(:error)
  }

  wait_until(until)
  match outage {
    :killed | :power_lost => scenarios.start([])
    :disk_full | :syncs_fail => scenarios.set_disk_fault(:ok)
  }

  wait(1s)
}

fn held_until(auction: Str) -> Moment? {
  shown = anonymous().get(auction)
  if not shown.contains("held_until") { return none }
  time.parse(shown.text_at("held_until")) else panic("that's a time")
}

test "an outage across closing holds the awards for a day, in which the agency can cancel" {
  with_server(() => {
    (agency, gale, breeze) = (log_in("agency"), sign_up("gale"), sign_up("breeze"))
    (first, second) = (announce(agency, [gale, breeze]), announce(agency, [gale, breeze]))
    for auction in [first, second] {
      expect bid(gale, auction, [offer("A", 200, 0)]).status() == 204
    }

    suffer(:killed, from: -1m, until: 5m)
    for auction in [first, second] {
      expect anonymous().get(auction).text_at("status") == "closed"
      expect anonymous().get(auction).text_at("held_until").starts_with("2027-03-02T10:05:00")
      expect is_conflict(anonymous().get("{auction}/awards"), "not_awarded")
      expect is_conflict(bid(breeze, auction, [offer("A", 900, 0)]), "closed")
      expect is_conflict(gale.delete("{auction}/bid"), "closed")
    }

    expect anonymous().get("/auctions").text_at("auctions.0.status") == "closed"
    ends = [first, second].map(auction => held_until(auction))
    wait_until(1h)
    scenarios.start([])
    wait(1s)
    expect [first, second].map(auction => held_until(auction)) == ends

    reply = cancel(agency, first)
    expect reply.status() == 200 and not reply.contains("held_until")
    wait_until(24h + 5m - 1s)
    expect held_until(second) == ends[1] and not is_deciding()

    wait(3s)
    expect is_conflict(anonymous().get("{first}/awards"), "cancelled")
    expect winners(second) == "A gale 200.00"
    expect held_until(first) is none and held_until(second) is none
  })
}

test "an outage that's over within a minute of closing holds nothing" {
  with_server(() => {
    (_, gale, _, auction) = set_up_auction()
    expect bid(gale, auction, [offer("A", 200, 0)]).status() == 204
    suffer(:killed, from: -1m, until: 30s)
    expect held_until(auction) is none and winners(auction) == "A gale 200.00"
  })
}

test "the awards are held exactly if an outage of any kind lasts over a minute past closing" {
  outage = each(Outage.all)
  length = each(1s, 10s, 45s, 58s, 61s, 5m, 30h)
  with_server(() => {
    (_, gale, _, auction) = set_up_auction()
    expect bid(gale, auction, gale_offers).status() == 204
    suffer(outage, from: -1s, until: length)
    wait(1s)
    if length > 1m {
      expect anonymous().get(auction).is_time_near("held_until", 24h)
      expect is_conflict(anonymous().get("{auction}/awards"), "not_awarded")
      wait(24h)
    }

    expect held_until(auction) is none and winners(auction) == "A gale 200.00, C gale 180.00"
  })
}

// Returns the agency, gale, the auction's path and the end of its hold.
fn set_up_hold() -> (TestClient, TestClient, Text, Moment) {
  (agency, gale, _, auction) = set_up_auction()
  expect bid(gale, auction, gale_offers).status() == 204
  suffer(:killed, from: -1m, until: 5m)
  (agency, gale, auction, held_until(auction) else panic("it closed late"))
}

test "setting the clock back neither reopens a held auction nor moves its hold" {
  with_server(() => {
    (_, gale, auction, until) = set_up_hold()
    move_clock(-30m)
    expect is_conflict(bid(gale, auction, [offer("A", 300, 0)]), "closed")
    expect held_until(auction) == until
  })
}

test "an outage across the end of a hold doesn't begin another" {
  with_server(() => {
    (_, _, auction, _) = set_up_hold()
    scenarios.kill()
    wait(48h)
    scenarios.start([])
    expect held_until(auction) is none
    wait(1s)
    expect winners(auction) == "A gale 200.00, C gale 180.00"
  })
}

test "whatever fails as a hold ends, the auction is awarded unless a cancellation is saved" {
  with_server(() => {
    (agency, _, auction, until) = set_up_hold()
    move_clock(until - Clock.now() - 3s)
    wait(3s - 1ms)
    reply = simulate(() => {
      sent = cancel(agency, auction)
      wait(1s)
      sent
    })

    move_clock(24h)  // A fault may have set the clock back.
    wait(1m)
    if anonymous().get(auction).text_at("status") == "cancelled" {
      expect reply.end is not :status(409)
    } else {
      expect reply.end is not :status(200) and winners(auction) == "A gale 200.00, C gale 180.00"
    }
  })
}
