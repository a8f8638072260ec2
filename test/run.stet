// Runs the built server on real sockets and files. Its path is in PROGRAM, and its address in URL.
import exec
import json { Json }
import settings
import web

data Login is Json { name: Text, password: Text = "a long password" }
data Session is Json { token: Text }
data Announced is Json { id: Text }

// Starts the server, and waits until it says that it's ready.
fn start() -> exec.Child {
  program = settings.program("PROGRAM") else panic("PROGRAM isn't set")
  options = exec.Start {
    output: :pipe,
    error: :inherit,
    settings: [
      exec.EnvVar { name: "AGENCY_NAME", value: "agency" },
      exec.EnvVar { name: "AGENCY_PASSWORD", value: "a long password" },
    ],
    overrides: exec.any_environment(),
  }

  :started(server) = exec.start(program, options) else panic("the server didn't start")
  if Exec.stream(server, :output)?.next() is none { panic("the server didn't start") }
  server
}

fn main() {
  url = settings.url("URL") else panic("URL isn't set")
  var api = web.Client { site: web.site(url) }
  server = start()
  token = api.post_json<Session>("/login", json.encode(Login { name: "agency" })).token
  api.auth = web.bearer_from_secret(copy token, url)
  terms = json.object()
    .put("title", "Outer Bank")
    .put("closes_at", "{Clock.now() + 1h}")
    .put("reserve", 50)
    .put("plot_limit", 2)
    .finish()
  _ = api.post_json<Announced>("/auctions", terms)

  if exec.stop(server, :term, 10s) is not :exited(0) { panic("the server didn't stop cleanly") }
}
