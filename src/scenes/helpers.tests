// The steps and sample data that the scenes share. A scene runs the real server on a simulated
// network, disk and clock, and begins just after 09:00 on 2027-03-01.
import json
import time
import server/scenarios { Reply, TestClient, anonymous, as_user, wait }
import ../pricing { Offer }
import ../samples { offer }

pub fn sign_up(name: Str) -> TestClient {
  as_user(name).with_login(anonymous().post("/join", "name={name}&password={name}+password", :form))
}

pub fn log_in(name: Str) -> TestClient {
  as_user(name)
    .with_login(anonymous().post("/login", "name={name}&password={name}+password", :form))
}

pub fn try_join(name: Str, password: Str = "a long password") -> Reply {
  anonymous().post("/join", json.object().put("name", name).put("password", password).finish())
}

pub fn try_login(name: Str, password: Str) -> Reply {
  anonymous().post("/login", json.object().put("name", name).put("password", password).finish())
}

pub fn change_password(client: TestClient, from: Str, to: Str) -> Reply {
  client.post("/password", json.object().put("old_password", from).put("new_password", to).finish())
}

// Tests that make up their own requests have to see this route work first.
pub fn renew_password(client: TestClient) -> TestClient {
  password = "{client.name} password"
  as_user(client.name).with_login(change_password(client, password, password))
}

pub const closing_time = "2027-03-01T10:00:00Z"

// The README's auction. B loses 18% to A, and C loses 18% to B and 6% to A.
pub const readme_terms = `
  {
    "title": "Outer Bank", "closes_at": "2027-03-01T10:00:00Z",
    "step_percent": 5, "reserve": 50, "plot_limit": 3,
    "site": {
      "plots": [
        {"name": "A", "east": 0, "north": 0},
        {"name": "B", "east": 1000, "north": 0},
        {"name": "C", "east": 2000, "north": 0}
      ],
      "wind_from": {"w": 75, "n": 25},
      "wake": {"loss_percent": 40, "reach": 2500}
    }
  }
  `

// Returns the README's terms with this title and a row of these plots, which needn't be valid.
pub fn terms_named(title: Str, names: [Text]) -> Text {
  plots = List.filled_by(names.size, at => {
    json.object().put("name", names[at]).put("east", 1_000 * at).put("north", 0).finish()
  })

  (before, _) = readme_terms.cut('[')
  (_, after) = readme_terms.cut(']')
  terms = "{before}[{plots.join(", ")}]{after else panic("the terms list their plots")}"
  terms.replace(`"Outer Bank"`, json.quote(title))
}

// The README's first bid.
pub const gale_offers: List<Offer> = [offer("A", 200, 20), offer("B", 80, 10), offer("C", 200, 20)]

// These have no discounts, so only a condition or a rival keeps one from winning.
pub const three_offers: List<Offer> = [offer("A", 200, 0), offer("B", 190, 0), offer("C", 100, 0)]

pub const shipping_lane = "Plot C is in a shipping lane"

pub fn admit(client: TestClient, auction: Str, name: Str) -> Reply {
  client.put("{auction}/bidders/{name.percent_encode()}", "")
}

// Announces an auction, admits these developers to it, and returns its path.
pub fn announce(agency: TestClient, bidders: [TestClient] = [], terms: Str = readme_terms) -> Text {
  auction = "/auctions/{agency.post("/auctions", terms).text_at("id")}"
  for bidder in bidders { expect admit(agency, auction, bidder.name).status() == 204 }
  auction
}

// Returns the agency, gale, breeze, and the path of an auction to which both are admitted.
pub fn set_up_auction(terms: Str = readme_terms) -> (TestClient, TestClient, TestClient, Text) {
  (agency, gale, breeze) = (log_in("agency"), sign_up("gale"), sign_up("breeze"))
  (agency, gale, breeze, announce(agency, [gale, breeze], terms))
}

// `conditions` has any members of the bid's JSON beside `offers`.
pub fn bid(
  developer: TestClient,
  auction: Str,
  offers: List<Offer>,
  conditions: Str = "",
) -> Reply {
  comma = if conditions.is_empty() { "" } else { "," }
  developer.put("{auction}/bid", `{"offers":` + json.encode(offers) + comma + conditions + "}")
}

pub fn cancel(client: TestClient, auction: Str, reason: Str = shipping_lane) -> Reply {
  client.post("{auction}/cancel", json.object().put("reason", reason).finish())
}

// Waits until this long after the closing time in `readme_terms`.
pub fn wait_until(after_closing: Duration) {
  wait((time.parse(closing_time) else panic("that's a time")) + after_closing - Clock.now())
}

pub fn is_deciding() -> Bool { not scenarios.stored_rows("kit_jobs").is_empty() }

// Returns each award's plot, developer and price.
pub fn winners(auction: Str) -> Text {
  reply = anonymous().get("{auction}/awards")
  awards = List.filled_by(reply.int_at("awards.size"), at => {
    ["plot", "developer", "price"].map(field => reply.json_at("awards.{at}.{field}")).join(" ")
  })

  awards.join(", ").replace(`"`, "")
}

pub fn is_refusal(reply: Reply, status: Int, code: Str) -> Bool {
  reply.status() == status and reply.text_at("error") == code
}

pub fn is_conflict(reply: Reply, code: Str) -> Bool { is_refusal(reply, 409, code) }
