// Starts the server for the scenes in src/scenes/, and tests all of its routes at once.
import server/access_test { Customer }
import server/request_search
import server/scenarios { anonymous }
import ./pricing { Offer }
import ./samples { offer }
import ./scenes/helpers { announce, bid, log_in, readme_terms, renew_password, sign_up }

with scenarios

pub fn with_server(scene: fn()) {
  scenarios.run(main, settings: ["AGENCY_NAME=agency", "AGENCY_PASSWORD=agency password"], scene)
}

// Starts on a journal that the built server wrote. Its real password hashes don't work in a scene,
// so this creates the account agency2.
pub fn with_saved_data(journal: [u8], scene: fn()) {
  settings: List<Text> = ["AGENCY_NAME=agency2", "AGENCY_PASSWORD=agency2 password"]
  scenarios.run(main, settings: settings, files: [("data/state.1", journal)], scene)
}

test "anyone can ask whether the server is up" {
  with_server(() => {
    reply = anonymous().get("/healthz")
    expect reply.status() == 200 and reply.body == "ok"
  })
}

// The tests below find each route by themselves, starting from this developer.
fn set_up_developer(name: Str) -> Customer {
  agency = log_in("agency")
  fourth_plot = `"plots": [{"name": "D", "east": 0, "north": 1000},`
  developer = renew_password(sign_up(name))
  auction = announce(agency, [developer], readme_terms.replace(`"plots": [`, fourth_plot))
  offers: List<Offer> = [
    offer("A", 100, 5),
    offer("B", 80, 10, max_lost_percent: 18),
    offer("C", 70, 0),
    offer("D", 60, 0),
  ]
  conditions = `"max_plots": 2, "one_of": [["A", "D"], ["B", "C"]]`
  _ = bid(developer, auction, offers, conditions)
  Customer {
    people: [developer],
    staff: [agency],
    staff_only: ["POST /auctions", "POST /auctions/:id/cancel", "/auctions/:id/bidders/*"],
  }
}

test "each route keeps developers apart" {
  set_time_limit(5m)

  // Auctions and their awards are public.
  access_test.run(with_server, set_up_developer, [
    :shared("GET /auctions"),
    :shared("GET /auctions/:id"),
    :shared("GET /auctions/:id/awards"),
  ])
}

test "no sequence of requests breaks a rule" (seed: request_search.Seed) {
  request_search.run(with_server, seed, set_up_developer)
}
