// Runs the built server on real sockets and files. Its path is in PROGRAM, and its address in URL.
import exec
import json { Json }
import settings
import web
import ../src/terms { Terms }
import ../src/wind { Plot, Rose, Site, Wake, max_plots }

data Login is Json { name: Text, password: Text = "a long password" }
data Session is Json { token: Text }
data Announced is Json { id: Text }

// Starts the server, and waits until it says that it's ready.
fn start() -> exec.Child {
  program = settings.program("PROGRAM") else panic("PROGRAM isn't set")
  options = exec.Start {
    output: :pipe,
    error: :inherit,
    settings: [
      exec.EnvVar { name: "AGENCY_NAME", value: "agency" },
      exec.EnvVar { name: "AGENCY_PASSWORD", value: "a long password" },
    ],
    overrides: exec.any_environment(),
  }

  :started(server) = exec.start(program, options) else panic("the server didn't start")
  if Exec.stream(server, :output)?.next() is none { panic("the server didn't start") }
  server
}

// A square map, in which every farm takes wind from every other plot.
fn largest_terms(closes_at: Moment) -> Terms {
  site = Site {
    plots: List.filled_by(max_plots, i => Plot {
      name: "{i}".pad_start(80),
      east: i % 4 * 1_000,
      north: i / 4 * 1_000,
    }),
    wind_from: Rose { n: 8, ne: 7, e: 9, se: 8, s: 13, sw: 24, w: 19, nw: 12 },
    wake: Wake { loss_percent: 20, reach: 10_000 },
  }

  Terms { title: "Outer Bank", closes_at, site, step_percent: 0.1, reserve: 50, plot_limit: 1 }
}

fn main() {
  url = settings.url("URL") else panic("URL isn't set")
  var api = web.Client { site: web.site(url) }
  server = start()
  token = api.post_json<Session>("/login", json.encode(Login { name: "agency" })).token
  api.auth = web.bearer_from_secret(copy token, url)
  _ = api.post_json<Announced>("/auctions", json.encode(largest_terms(Clock.now() + 1h)))

  if exec.stop(server, :term, 10s) is not :exited(0) { panic("the server didn't stop cleanly") }
}
