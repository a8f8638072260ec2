// Announcing an auction, and showing its terms.
import server/scenarios { anonymous }
import ../main { with_server }
import ./helpers { announce, log_in, readme_terms, sign_up }

with scenarios

test "only the agency can announce an auction" {
  with_server(() => {
    expect anonymous().post("/auctions", readme_terms).status() == 401
    expect sign_up("gale").post("/auctions", readme_terms).status() == 403
    expect log_in("agency").post("/auctions", readme_terms).status() == 201
  })
}

test "terms that make no sense are refused" {
  with_server(() => {
    agency = log_in("agency")
    mistakes = [
      ("T10:00", "T08:00"),
      (`"reserve": 50`, `"reserve": -1`),
      (`"reserve": 50`, `"reserve": 50.001`),
      (`"step_percent": 5`, `"step_percent": 0`),
      (`"plot_limit": 3`, `"plot_limit": 0`),
      (`"w": 75`, `"w": 74.99`),
      (`"w": 75`, `"w": 75, "nnw": 5`),
      (`"name": "B"`, `"name": "A"`),
      (`"east": 1000`, `"east": 0`),
      (`"reach": 2500`, `"reach": 0`),
    ]
    for (right, wrong) in mistakes {
      expect agency.post("/auctions", readme_terms.replace(right, wrong)).status() == 400
    }
  })
}

test "anyone can see the terms, and what each farm would take from each plot" {
  with_server(() => {
    auction = anonymous().get(announce(log_in("agency")))
    expect auction.json_at("terms.reserve") == "50.00" and auction.int_at("shadows.size") == 3
    expect auction.json_at("shadows.0") == `{"plot":"B","upwind_plot":"A","lost_percent":18.00}`
    expect anonymous().get("/auctions/unknown").status() == 404
  })
}

test "auctions are listed in pages, newest first" {
  with_server(() => {
    agency = log_in("agency")
    (older, newer) = (announce(agency), announce(agency))
    first = anonymous().get("/auctions?limit=1")
    second = anonymous().get("/auctions?limit=1&from={first.text_at("next")}")
    expect "/auctions/{first.text_at("auctions.0.id")}" == newer
    expect "/auctions/{second.text_at("auctions.0.id")}" == older
  })
}
