// These tests run the real server on a simulated network, disk and clock. Each begins just after
// 09:00 on 2027-03-01.
import server/access_test { Customer }
import server/request_search
import server/scenarios { TestClient, anonymous, as_user, wait }

fn with_server(scene: fn()) {
  scenarios.run(main, settings: ["AGENCY_NAME=agency", "AGENCY_PASSWORD=agency password"], scene)
}

fn sign_up(name: Str) -> TestClient {
  as_user(name).with_login(anonymous().post("/join", "name={name}&password={name}+password", :form))
}

fn log_in(name: Str) -> TestClient {
  as_user(name)
    .with_login(anonymous().post("/login", "name={name}&password={name}+password", :form))
}

const outer_bank = `
  {
    "title": "Outer Bank", "closes_at": "2027-03-01T10:00:00Z", "reserve": 50, "plot_limit": 2,
    "site": {
      "plots": [
        {"name": "west", "east": 0, "north": 0},
        {"name": "middle", "east": 1000, "north": 0},
        {"name": "east", "east": 2000, "north": 0}
      ],
      "wind_from": {"w": 100},
      "wake": {"loss_percent": 20, "reach": 2500}
    }
  }
  `

// Announces an auction, and returns its path.
fn announce(agency: TestClient) -> Text {
  "/auctions/{agency.post("/auctions", outer_bank).text_at("id")}"
}

test "only the agency can announce an auction" with scenarios {
  with_server(() => {
    expect anonymous().post("/auctions", outer_bank).status() == 401
    expect sign_up("ann").post("/auctions", outer_bank).status() == 403
    expect log_in("agency").post("/auctions", outer_bank).status() == 201
  })
}

test "terms that make no sense are refused" with scenarios {
  with_server(() => {
    agency = log_in("agency")
    mistakes = [
      ("T10:00", "T08:00"),
      (`"reserve": 50`, `"reserve": -1`),
      (`"reserve": 50`, `"reserve": 50.001`),
      (`"plot_limit": 2`, `"plot_limit": 0`),
      (`"w": 100`, `"w": 99.99`),
      (`"w": 100`, `"w": 100, "nnw": 5`),
      (`"name": "middle"`, `"name": "west"`),
      (`"east": 1000`, `"east": 0`),
      (`"reach": 2500`, `"reach": 0`),
    ]
    for (right, wrong) in mistakes {
      expect agency.post("/auctions", outer_bank.replace(right, wrong)).status() == 400
    }
  })
}

test "anyone can see the terms, and what each farm would take from each plot" with scenarios {
  with_server(() => {
    auction = anonymous().get(announce(log_in("agency")))
    expect auction.json_at("terms.reserve") == "50.00" and auction.int_at("shadows.size") == 3
    expect auction.json_at("shadows.0")
      == `{"plot":"middle","upwind_plot":"west","lost_percent":12.00}`
    expect anonymous().get("/auctions/unknown").status() == 404
  })
}

test "auctions are listed in pages, newest first" with scenarios {
  with_server(() => {
    agency = log_in("agency")
    (older, newer) = (announce(agency), announce(agency))
    first = anonymous().get("/auctions?limit=1")
    second = anonymous().get("/auctions?limit=1&from={first.text_at("next")}")
    expect "/auctions/{first.text_at("auctions.0.id")}" == newer
    expect "/auctions/{second.text_at("auctions.0.id")}" == older
  })
}

test "the agency admits developers, and only it sees who they are" with scenarios {
  with_server(() => {
    (agency, ann) = (log_in("agency"), sign_up("ann"))
    auction = announce(agency)
    expect ann.put("{auction}/bidders/ann", "").status() == 403
    expect agency.put("{auction}/bidders/nobody", "").status() == 404
    expect agency.put("{auction}/bidders/agency", "").text_at("error") == "not_a_developer"
    for name in ["ann", "ANN"] {
      expect agency.put("{auction}/bidders/{name}", "").status() == 204
    }

    expect agency.get("{auction}/bidders").json_at("bidders") == `["ann"]`
    expect ann.get("{auction}/bidders").status() == 403

    wait(1h)
    expect agency.put("{auction}/bidders/ann", "").text_at("error") == "closed"
  })
}

test "an auction admits at most 100 bidders" with scenarios {
  with_server(() => {
    agency = log_in("agency")
    auction = announce(agency)
    for number in 1..=101 {
      _ = sign_up("firm{number}")
      status = agency.put("{auction}/bidders/firm{number}", "").status()
      expect status == if number <= 100 { 204 } else { 409 }
    }

    expect agency.get("{auction}/bidders").int_at("bidders.size") == 100
  })
}

// The tests below find each route by themselves, starting from this developer.
fn set_up_developer(name: Str) -> Customer {
  (agency, developer) = (log_in("agency"), sign_up(name))
  auction = announce(agency)
  _ = agency.put("{auction}/bidders/{name}", "")
  Customer {
    people: [developer],
    staff: [agency],
    staff_only: ["POST /auctions", "/auctions/:id/bidders/*"],
  }
}

test "each route keeps developers apart" with scenarios {
  set_time_limit(5m)

  // Auctions are public.
  access_test.run(with_server, set_up_developer, [
    :shared("GET /auctions"),
    :shared("GET /auctions/:id"),
  ])
}

test "no sequence of requests breaks a rule" (seed: request_search.Seed) with scenarios {
  request_search.run(with_server, seed, set_up_developer)
}
