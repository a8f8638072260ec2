// Runs three auctions of the largest size through the built server, and kills the server between
// the bidding and the closing. The program's path is in PROGRAM, and its address in URL.
import exec
import json { Json }
import settings
import tasks
import web
import ../src/pricing { Offer }
import ../src/terms { Amount, Money, Terms, max_bidders }
import ../src/wind { Plot, Rose, Site, Wake, max_map_size }

const password = "a long password"

data Login is Json { name: Text, password: Text }

data NewBid is Json {
  offers: List<Offer>,
  max_plots: Int? = none,
  one_of: List<List<Text>>? = none,
}

data Session is Json { token: Text }
data Auction is Json { id: Text, status: Text }
data Award { plot: Text, developer: Text, bid: Amount, steps: Int, price: Amount }
data Published is Json { awards: List<Award> }

// Starts the server, and waits until it says that it's ready.
fn start() -> exec.Child {
  program = settings.program("PROGRAM") else panic("PROGRAM isn't set")
  options = exec.Start {
    output: :pipe,
    error: :inherit,
    settings: [
      exec.EnvVar { name: "AGENCY_NAME", value: "agency" },
      exec.EnvVar { name: "AGENCY_PASSWORD", value: password },
    ],
    overrides: exec.any_environment(),
  }

  :started(server) = exec.start(program, options) else panic("the server didn't start")
  if Exec.stream(server, :output)?.next() is none { panic("the server didn't start") }
  server
}

// `route` either logs in or signs up.
fn client_for(name: Str, route: Url) -> web.Client {
  url = settings.url("URL") else panic("URL isn't set")
  guest = web.Client { site: web.site(url) }
  session = guest.post_json<Session>(route, json.encode(Login { name, password }))
  web.Client { ..guest, auth: web.bearer_from_secret(copy session.token, url) }
}

// A square map, in which every farm takes wind from every other plot.
fn square_terms(closes_at: Moment) -> Terms {
  site = Site {
    plots: List.filled_by(max_map_size, at => Plot {
      name: "{at}".pad_start(80, '0'),
      east: at % 4 * 1_000,
      north: at / 4 * 1_000,
    }),
    wind_from: Rose { n: 8, ne: 7, e: 9, se: 8, s: 13, sw: 24, w: 19, nw: 12 },
    wake: Wake { loss_percent: 20, reach: 10_000 },
  }

  Terms { title: "Outer Bank", closes_at, site, step_percent: 0.1, reserve: 50, plot_limit: 1 }
}

// Each firm outbids the one before on every plot, and by more on later plots. That's hard on the
// search, since every layout can be awarded and each new plot moves every winner. The best outcome
// gives the plots to the last firms, in order.
fn square_bid(firm: Int, plots: [Plot]) -> NewBid {
  offers = List.filled_by(plots.size, at => Offer {
    plot: plots[at].name,
    price: Amount(999_999_000_000 + (firm + 1) * (at + 1)),
    discount_per_step: 1_000,
  })

  NewBid { offers }
}

// The same offers, with every kind of condition. The last four firms can't bear any neighbor. The
// eight before them share the rows two to a row, and take every other plot in it.
fn conditional_bid(firm: Int, plots: [Plot]) -> NewBid {
  var bid = square_bid(firm, plots)
  for edit offer in bid.offers {
    offer.max_lost_percent = if firm >= 96 { 0.01 } else { 99 }
  }

  bid.max_plots = 2
  bid.one_of = plots.chunks(2).map(pair => pair.map(plot => Text(plot.name)))
  bid
}

// Four rows of four, A1 to D4. A farm takes 12% from the next plot in its row, and 4% from the one
// after.
fn rows_terms(closes_at: Moment) -> Terms {
  site = Site {
    plots: List.filled_by(max_map_size, at => Plot {
      name: "{["A", "B", "C", "D"][at / 4]}{at % 4 + 1}",
      east: at % 4 * 1_000,
      north: at / 4 * 10_000,
    }),
    wind_from: Rose { w: 100 },
    wake: Wake { loss_percent: 20, reach: 2_500 },
  }

  Terms { title: "Four Rows", closes_at, site, step_percent: 5, reserve: 50, plot_limit: 2 }
}

// Each firm's price and discount for each plot. A different rule decides each row.
table rows_offer(firm: Int, plot: Str) -> (Money, Money) {
  // A2 is a buffer: it would pay 89, and take 91 off the others.
  0        | "A1"                 => (100, 0)
  1        | "A2"                 => (89, 0)
  0        | "A3"                 => (200, 30)
  2        | "A4"                 => (100, 1)
  // Discounts take B2 just below the reserve, and B4 exactly to it.
  3        | "B1" or "B3"         => (100, 0)
  4        | "B2"                 => (70, 10.01)
  5        | "B4"                 => (70, 10)
  // Firm 6 is highest on all four, and gets the two where its lead is largest.
  6        | "C1" or "C3"         => (100, 0)
  6        | "C2" or "C4"         => (110, 0)
  7        | "C1" or "C3"         => (60, 0)
  7        | "C2" or "C4"         => (109, 0)
  // Most firms tie for the first three, and the last two firms for the last plot.
  8..=99   | "D1" or "D2" or "D3" => (60, 0)
  98 or 99 | "D4"                 => (60, 0)
  _        | _                    => (49.99, 0)
}

const rows_awards = "A1 firm0 100.00, A3 firm0 200.00, A4 firm2 98.00, "
  + "B1 firm3 100.00, B3 firm3 100.00, B4 firm5 50.00, "
  + "C1 firm6 100.00, C2 firm7 109.00, C3 firm6 100.00, C4 firm7 109.00, "
  + "D1 firm8 60.00, D2 firm8 60.00, D3 firm9 60.00, D4 firm98 60.00"

fn rows_bid(firm: Int, plots: [Plot]) -> NewBid {
  offers = plots.map(plot => {
    (price, discount_per_step) = rows_offer(firm, plot.name)
    Offer { plot: plot.name, price, discount_per_step }
  })

  NewBid { offers }
}

// Announces an auction, has each firm bid in turn, and returns its id.
fn take_bids(
  agency: web.Client,
  firms: [web.Client],
  terms: Terms,
  bid_of: fn(Int, [Plot]) -> NewBid,
) -> Text {
  id = agency.post_json<Auction>("/auctions", json.encode(terms)).id
  for firm, client in firms {
    _ = agency.request("/auctions/{id}/bidders/firm{firm}", web.Request { method: "PUT" })
    bid = json.encode(bid_of(firm, terms.site.plots))
    _ = client.request("/auctions/{id}/bid", web.Request { method: "PUT", body: :json(bid) })
  }

  id
}

fn wait_for_awards(agency: web.Client, id: Str, terms: Terms, limit: Duration = 1m) -> List<Award> {
  while agency.get_json<Auction>("/auctions/{id}").status != "awarded" {
    if Clock.now() > terms.closes_at + limit { panic("the awards are late") }
    _ = tasks.sleep(100ms)
  }

  Log.line("awarded {Clock.now() - terms.closes_at} after closing")
  agency.get_json<Published>("/auctions/{id}/awards").awards
}

fn check_square(awards: [Award], winner_at: fn(Int) -> Int) {
  if awards.size != max_map_size { panic("a plot is empty") }
  for at, award in awards {
    if award.developer != "firm{winner_at(at)}" { panic("a winner is wrong") }
    if award.price != award.bid - Amount(1_000) * award.steps { panic("a price is wrong") }
  }
}

fn main() {
  var server = start()
  agency = client_for("agency", "/login")
  firms = List.filled_by(max_bidders, firm => client_for("firm{firm}", "/join"))
  square = square_terms(Clock.now() + 15s)
  square_id = take_bids(agency, firms, square, square_bid)
  rows = rows_terms(Clock.now() + 15s)
  rows_id = take_bids(agency, firms, rows, rows_bid)

  // This closes later, so that it doesn't wait for the others to be decided.
  conditional = Terms { ..square_terms(Clock.now() + 20s), plot_limit: max_map_size }
  conditional_id = take_bids(agency, firms, conditional, conditional_bid)

  _ = exec.stop(server, :kill, 0s)
  server = start()

  check_square(wait_for_awards(agency, square_id, square), at => max_bidders - max_map_size + at)

  won = wait_for_awards(agency, rows_id, rows)
    .map(award => "{award.plot} {award.developer} {award.price}")
    .join(", ")
  if won != rows_awards {
    Log.line("the four rows went to {won}")
    panic("an award is wrong")
  }

  awards = wait_for_awards(agency, conditional_id, conditional, limit: 10s)
  check_square(awards, at => 88 + at / 4 * 2 + at % 2)

  if exec.stop(server, :term, 10s) is not :exited(0) { panic("the server didn't stop cleanly") }
}
