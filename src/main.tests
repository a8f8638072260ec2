// These tests run the real server on a simulated network, disk and clock. Each begins just after
// 09:00 on 2027-03-01.
import server/access_test { Customer }
import server/request_search
import server/scenarios { TestClient, anonymous, as_user }

fn with_server(scene: fn()) {
  scenarios.run(main, settings: ["AGENCY_NAME=agency", "AGENCY_PASSWORD=agency password"], scene)
}

fn sign_up(name: Str) -> TestClient {
  as_user(name).with_login(anonymous().post("/join", "name={name}&password={name}+password", :form))
}

fn log_in(name: Str) -> TestClient {
  as_user(name)
    .with_login(anonymous().post("/login", "name={name}&password={name}+password", :form))
}

const outer_bank = `
  {
    "title": "Outer Bank", "closes_at": "2027-03-01T10:00:00Z", "reserve": 50, "plot_limit": 2
  }
  `

// Announces an auction, and returns its path.
fn announce(agency: TestClient) -> Text {
  "/auctions/{agency.post("/auctions", outer_bank).text_at("id")}"
}

test "only the agency can announce an auction" with scenarios {
  with_server(() => {
    expect anonymous().post("/auctions", outer_bank).status() == 401
    expect sign_up("ann").post("/auctions", outer_bank).status() == 403
    expect log_in("agency").post("/auctions", outer_bank).status() == 201
  })
}

test "terms that make no sense are refused" with scenarios {
  with_server(() => {
    agency = log_in("agency")
    mistakes = [
      ("T10:00", "T08:00"),
      (`"reserve": 50`, `"reserve": -1`),
      (`"reserve": 50`, `"reserve": 50.001`),
      (`"plot_limit": 2`, `"plot_limit": 0`),
    ]
    for (right, wrong) in mistakes {
      expect agency.post("/auctions", outer_bank.replace(right, wrong)).status() == 400
    }
  })
}

// The tests below find each route by themselves, starting from this developer.
fn set_up_developer(name: Str) -> Customer {
  (agency, developer) = (log_in("agency"), sign_up(name))
  _ = announce(agency)
  Customer { people: [developer], staff: [agency], staff_only: ["POST /auctions"] }
}

test "each route keeps developers apart" with scenarios {
  set_time_limit(5m)
  access_test.run(with_server, set_up_developer)
}

test "no sequence of requests breaks a rule" (seed: request_search.Seed) with scenarios {
  request_search.run(with_server, seed, set_up_developer)
}
