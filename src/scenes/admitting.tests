// Admitting developers to an auction.
import server/scenarios { as_user, wait }
import ../main { with_server }
import ../samples { offer }
import ./helpers { admit, announce, bid, log_in, sign_up, try_join, winners }

with scenarios

test "the agency admits developers, and only it sees who they are" {
  with_server(() => {
    (agency, gale) = (log_in("agency"), sign_up("gale"))
    auction = announce(agency)
    expect admit(gale, auction, "gale").status() == 403
    expect admit(agency, auction, "nobody").status() == 404
    expect admit(agency, auction, "agency").text_at("error") == "not_a_developer"
    for name in ["gale", "GALE"] { expect admit(agency, auction, name).status() == 204 }

    expect agency.get("{auction}/bidders").json_at("bidders") == `["gale"]`
    expect gale.get("{auction}/bidders").status() == 403

    wait(1h)
    expect admit(agency, auction, "gale").text_at("error") == "closed"
  })
}

test "an auction admits at most 100 bidders" {
  with_server(() => {
    agency = log_in("agency")
    auction = announce(agency)
    for number in 1..=101 {
      _ = sign_up("firm{number}")
      status = admit(agency, auction, "firm{number}").status()
      expect status == if number <= 100 { 204 } else { 409 }
    }

    expect agency.get("{auction}/bidders").int_at("bidders.size") == 100
  })
}

test "a developer can be admitted and win under any name that it can sign up with" {
  name = each("bids@gale.example", "Wind@Sea", "Ørsted Wind", "50% + more?")
  with_server(() => {
    agency = log_in("agency")
    auction = announce(agency)
    developer = as_user(name).with_login(try_join(name))
    expect admit(agency, auction, name).status() == 204
    _ = bid(developer, auction, [offer("A", 100, 0)])

    wait(1h)
    expect winners(auction) == "A {name} 100.00"
  })
}
