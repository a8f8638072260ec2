// Runs the largest auction that the limits allow through the built server, and kills the server
// between the bidding and the closing. The program's path is in PROGRAM, and its address in URL.
import exec
import json { Json }
import settings
import tasks
import web
import ../src/pricing { Offer }
import ../src/terms { Amount, Terms, max_bidders }
import ../src/wind { Plot, Rose, Site, Wake, max_plots }

const password = "a long password"

data Login is Json { name: Text, password: Text }
data Session is Json { token: Text }
data Auction is Json { id: Text, status: Text }
data Award { developer: Text, bid: Amount, steps: Int, price: Amount }
data Published is Json { awards: List<Award> }

// Starts the server, and waits until it says that it's ready.
fn start() -> exec.Child {
  program = settings.program("PROGRAM") else panic("PROGRAM isn't set")
  options = exec.Start {
    output: :pipe,
    error: :inherit,
    settings: [
      exec.EnvVar { name: "AGENCY_NAME", value: "agency" },
      exec.EnvVar { name: "AGENCY_PASSWORD", value: password },
    ],
    overrides: exec.any_environment(),
  }

  :started(server) = exec.start(program, options) else panic("the server didn't start")
  if Exec.stream(server, :output)?.next() is none { panic("the server didn't start") }
  server
}

// `route` either logs in or signs up.
fn client_for(name: Str, route: Url) -> web.Client {
  url = settings.url("URL") else panic("URL isn't set")
  guest = web.Client { site: web.site(url) }
  session = guest.post_json<Session>(route, json.encode(Login { name, password }))
  web.Client { ..guest, auth: web.bearer_from_secret(copy session.token, url) }
}

// A square map, in which every farm takes wind from every other plot.
fn largest_terms(closes_at: Moment) -> Terms {
  site = Site {
    plots: List.filled_by(max_plots, at => Plot {
      name: "{at}".pad_start(80),
      east: at % 4 * 1_000,
      north: at / 4 * 1_000,
    }),
    wind_from: Rose { n: 8, ne: 7, e: 9, se: 8, s: 13, sw: 24, w: 19, nw: 12 },
    wake: Wake { loss_percent: 20, reach: 10_000 },
  }

  Terms { title: "Outer Bank", closes_at, site, step_percent: 0.1, reserve: 50, plot_limit: 1 }
}

// Each firm outbids the one before on every plot, and by more on later plots. That's hard on the
// search, since every layout can be awarded and each new plot moves every winner. The best outcome
// gives the plots to the last firms, in order.
fn offers_of(firm: Int, plots: [Plot]) -> List<Offer> {
  List.filled_by(plots.size, at => Offer {
    plot: plots[at].name,
    price: Amount(999_999_000_000 + (firm + 1) * (at + 1)),
    discount_per_step: 1_000,
  })
}

fn main() {
  var server = start()
  agency = client_for("agency", "/login")
  firms = List.filled_by(max_bidders, firm => client_for("firm{firm}", "/join"))
  terms = largest_terms(Clock.now() + 15s)
  id = agency.post_json<Auction>("/auctions", json.encode(terms)).id
  for firm, client in firms {
    _ = agency.request("/auctions/{id}/bidders/firm{firm}", web.Request { method: "PUT" })
    bid = json.object().put("offers", offers_of(firm, terms.site.plots)).finish()
    _ = client.request("/auctions/{id}/bid", web.Request { method: "PUT", body: :json(bid) })
  }

  _ = exec.stop(server, :kill, 0s)
  server = start()
  while agency.get_json<Auction>("/auctions/{id}").status != "awarded" {
    if Clock.now() > terms.closes_at + 1m { panic("the awards are late") }
    _ = tasks.sleep(100ms)
  }

  Log.line("awarded {Clock.now() - terms.closes_at} after closing")
  awards = agency.get_json<Published>("/auctions/{id}/awards").awards
  if awards.size != max_plots { panic("a plot is empty") }
  for at, award in awards {
    if award.developer != "firm{max_bidders - max_plots + at}" { panic("a winner is wrong") }
    if award.price != award.bid - Amount(1_000) * award.steps { panic("a price is wrong") }
  }

  if exec.stop(server, :term, 10s) is not :exited(0) { panic("the server didn't stop cleanly") }
}
