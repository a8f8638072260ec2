// Announcing an auction, and showing its terms.
import server/scenarios { Reply, anonymous }
import ../main { with_server }
import ./helpers { announce, log_in, readme_terms, sign_up, terms_named }

with scenarios

test "only the agency can announce an auction" {
  with_server(() => {
    expect anonymous().post("/auctions", readme_terms).status() == 401
    expect sign_up("gale").post("/auctions", readme_terms).status() == 403
    expect log_in("agency").post("/auctions", readme_terms).status() == 201
  })
}

test "terms that make no sense are refused" {
  with_server(() => {
    agency = log_in("agency")
    mistakes = [
      ("T10:00", "T08:00"),
      (`"reserve": 50`, `"reserve": -1`),
      (`"reserve": 50`, `"reserve": 50.001`),
      (`"step_percent": 5`, `"step_percent": 0`),
      (`"plot_limit": 3`, `"plot_limit": 0`),
      (`"w": 75`, `"w": 74.99`),
      (`"w": 75`, `"w": 75, "nnw": 5`),
      (`"name": "B"`, `"name": "A"`),
      (`"east": 1000`, `"east": 0`),
      (`"reach": 2500`, `"reach": 0`),
    ]
    for (right, wrong) in mistakes {
      expect agency.post("/auctions", readme_terms.replace(right, wrong)).status() == 400
    }
  })
}

test "a map has 1 to 16 plots" {
  with_server(() => {
    agency = log_in("agency")
    for (count, status) in [(0, 400), (1, 201), (16, 201), (17, 400)] {
      terms = terms_named("Bank", List.filled_by(count, at => "Plot {at}"))
      expect agency.post("/auctions", terms).status() == status
    }
  })
}

test "a past closing time is refused first, then a bad title, and then a bad plot name" {
  refusals = [
    (terms_named(" ", [" "]).replace("T10:00", "T08:00"), "closes_at must be in the future"),
    (terms_named(" ", [" "]), "the title can't be all white space, or have a control character"),
    (
      terms_named("Bank", [" "]),
      "a plot's name can't begin or end with white space, or have a control character",
    ),
  ]
  with_server(() => {
    agency = log_in("agency")
    for (terms, message) in refusals {
      refusal = agency.post("/auctions", terms)
      expect refusal.status() == 400 and refusal.text_at("message") == message
    }
  })
}

test "anyone can see the terms, and what each farm would take from each plot" {
  with_server(() => {
    auction = anonymous().get(announce(log_in("agency")))
    expect auction.json_at("terms.reserve") == "50.00" and auction.int_at("shadows.size") == 3
    expect auction.json_at("shadows.0") == `{"plot":"B","upwind_plot":"A","lost_percent":18.00}`
    expect anonymous().get("/auctions/unknown").status() == 404
  })
}

// Returns the path of each auction on this page.
fn listed_in(page: Reply) -> List<Text> {
  List.filled_by(page.int_at("auctions.size"), at => "/auctions/{page.text_at("auctions.{at}.id")}")
}

test "auctions are listed in pages, newest first" {
  with_server(() => {
    agency = log_in("agency")
    (older, newer) = (announce(agency), announce(agency))
    first = anonymous().get("/auctions?limit=1")
    second = anonymous().get("/auctions?limit=1&from={first.text_at("next")}")
    expect listed_in(first) == [newer] and listed_in(second) == [older]
  })
}

test "a page has 50 auctions, or a limit from 1 to 200" {
  with_server(() => {
    agency = log_in("agency")
    newest_first = List.filled_by(51, _ => announce(agency)).reversed()
    first = anonymous().get("/auctions")
    expect listed_in(first) == newest_first[..50]
    last = anonymous().get("/auctions?from={first.text_at("next")}")
    expect listed_in(last) == newest_first[50..] and not last.body.contains(`"next"`)

    expect listed_in(anonymous().get("/auctions?limit=200")) == newest_first
    for limit in [0, 201] {
      expect anonymous().get("/auctions?limit={limit}").status() == 400
    }
  })
}
