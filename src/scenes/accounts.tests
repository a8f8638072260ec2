// Signing up, logging in and out, and ending a leaked password.
import tasks
import server/scenarios { TestClient, anonymous, as_user, wait }
import ../main { with_server }
import ../samples { offer }
import ./helpers {
  announce, bid, cancel, change_password, gale_offers, is_conflict, is_refusal, log_in,
  readme_terms, set_up_auction, sign_up, try_join, try_login,
}

with scenarios

// Any signed-in caller is told that there's no such bid.
fn is_signed_in(client: TestClient) -> Bool {
  status = client.get("/auctions/unknown/bid").status()
  expect status == 404 or status == 401
  status == 404
}

test "a name has at most 64 bytes and no slash, and can't be taken again in another case" {
  with_server(() => {
    _ = sign_up("gale")
    expect is_conflict(try_join("GALE"), "taken")
    for name in ["a/b", "a".repeat(65)] { expect is_refusal(try_join(name), 400, "bad_name") }
    expect try_join("a".repeat(64)).status() == 200
  })
}

test "logging out ends just that token, even after a restart" {
  with_server(() => {
    (_, first, _, auction) = set_up_auction()
    expect bid(first, auction, gale_offers).status() == 204
    second = as_user("gale").with_login(try_login("GALE", "gale password"))
    expect second.post("/logout", "").status() == 204
    for _ in 0..2 {
      expect second.get("{auction}/bid").status() == 401
      expect second.post("/logout", "").status() == 401
      expect first.get("{auction}/bid").status() == 200
      scenarios.start([])
    }
  })
}

test "behind a proxy, a stranger's guesses hold up a login only if the server isn't told of it" {
  is_told = each(true, false)
  with_server(() => {
    if is_told { scenarios.start(["STET_BEHIND_PROXY=https"]) }
    _ = sign_up("gale")
    stranger = anonymous().with_header("x-forwarded-for", "203.0.113.9")
    for _ in 0..35 {
      expect stranger.post("/login", "name=gale&password=a+wrong+guess", :form).status() == 401
    }

    gale = anonymous().with_header("x-forwarded-for", "198.51.100.7").with_timeout(5s)
    login = gale.post("/login", "name=gale&password=gale+password", :form)
    expect (login.end is :status(200)) == is_told
  })
}

test "a refused change of password changes nothing" {
  with_server(() => {
    (first, second) = (sign_up("gale"), log_in("gale"))
    expect change_password(anonymous(), "gale password", "a new password").status() == 401
    for weak in ["short", "password"] {
      expect anonymous().post("/join", "name=breeze&password={weak}", :form).status() == 400
      expect change_password(first, "gale password", weak).status() == 400
    }

    expect first.post("/password", `{"new_password": "a new password"}`).status() == 400
    expect change_password(first, "a wrong password", "a new password").status() == 403
    expect is_signed_in(first) and is_signed_in(second)
    expect try_login("gale", "a new password").status() == 401
    expect try_login("gale", "gale password").status() == 200
  })
}

test "a new password ends the old one and its tokens, and keeps the bid" {
  with_server(() => {
    (_, first, breeze, auction) = set_up_auction()
    expect bid(first, auction, gale_offers).status() == 204
    second = log_in("gale")
    sealed = first.get("{auction}/bid").body
    reply = change_password(first, "gale password", "a new password")
    expect reply.status() == 200
    gale = as_user("gale").with_login(reply)
    for _ in 0..2 {
      for earlier in [first, second] {
        expect earlier.get("{auction}/bid").status() == 401
        expect earlier.delete("{auction}/bid").status() == 401
      }

      expect try_login("gale", "gale password").status() == 401
      login = try_login("gale", "a new password")
      expect login.body.replace(login.text_at("token"), reply.text_at("token")) == reply.body
      expect gale.get("{auction}/bid").body == sealed and is_signed_in(breeze)

      scenarios.power_loss()
      scenarios.start([])
    }
  })
}

test "a thief who logs in or changes the password just as its owner does keeps no way in" {
  with_server(() => {
    (gale, thief) = (sign_up("gale"), log_in("gale"))
    replies = simulate(only: [], () => tasks.map_index(3, at => match at {
      0 => change_password(gale, "gale password", "password number 0")
      1 => change_password(thief, "gale password", "password number 1")
      else => try_login("gale", "gale password")
    }))

    expect replies[..2].count(reply => reply.status() == 200) == 1
    expect not is_signed_in(gale) and not is_signed_in(thief)
    for at, reply in replies {
      is_saved = at < 2 and reply.status() == 200
      expect (try_login("gale", "password number {at}").status() == 200) == is_saved
      if reply.status() == 200 {
        expect is_signed_in(as_user("gale").with_login(reply)) == is_saved
      }
    }
  })
}

test "a thief's bid that's still arriving when the password is changed isn't sealed" {
  with_server(() => {
    (_, thief, _, auction) = set_up_auction()
    expect bid(thief, auction, gale_offers).status() == 204
    expect bid(thief.with_slow_body(10s), auction, [offer("A", 300, 0)]).status() == 204
    sealed = thief.get("{auction}/bid").body
    (late, changed) = tasks.all(
      () => bid(thief.with_slow_body(10s), auction, [offer("A", 900, 0)]),
      () => {
        wait(2s)
        change_password(log_in("gale"), "gale password", "a new password")
      },
    )

    // The library tells a request whose session has ended meanwhile to try again.
    expect late.status() == 503 and bid(thief, auction, [offer("A", 900, 0)]).status() == 401
    expect as_user("gale").with_login(changed).get("{auction}/bid").body == sealed
  })
}

test "only a start that creates an agency account shuts out the earlier one" {
  with_server(() => {
    (leaked, gale, _, auction) = set_up_auction()
    expect bid(gale, auction, gale_offers).status() == 204
    reply = change_password(leaked, "agency password", "a new password")
    expect reply.status() == 200
    agency = as_user("agency").with_login(reply)
    scenarios.start([])
    expect try_login("agency", "agency password").status() == 401
    expect try_login("agency", "a new password").status() == 200

    scenarios.start(["AGENCY_NAME=gale"])
    other = announce(agency)
    expect gale.post("/auctions", readme_terms).status() == 403

    for (name, target) in [("agency2", auction), ("agency", other)] {
      scenarios.start(["AGENCY_NAME={name}"])
      expect try_login("agency", "a new password").status() == 403
      expect cancel(agency, target).status() == 401 and is_signed_in(gale)
      successor = as_user("agency2").with_login(try_login("agency2", "agency password"))
      expect cancel(successor, target).status() == 200
    }
  })
}

test "a start whose password is refused shuts out nobody" {
  with_server(() => {
    agency = log_in("agency")
    scenarios.start(["AGENCY_NAME=agency2", "AGENCY_PASSWORD=short"])
    expect try_login("agency2", "short").status() == 401
    expect agency.post("/auctions", readme_terms).status() == 201
  })
}

test "whatever fails as a new agency account is created, just one of the two can act" {
  with_server(() => {
    agency = log_in("agency")
    simulate(() => scenarios.start(["AGENCY_NAME=agency2"]))
    scenarios.start(["AGENCY_NAME=agency"])
    expect is_signed_in(agency) == (try_login("agency2", "agency password").status() != 200)
  })
}

table AccountName | text: Str {
  agency          | "agency"
  second          | "agency2"
  third           | "agency3"
  gale            | "gale"
}

type AccountStep = log_in(AccountName) | change_password(AccountName) | start_as(AccountName)
type AccountSteps = List<AccountStep> where it.size <= 8

// What an account has been given. Only its last password and its `tokens` should work.
data Keys {
  passwords: List<Text>,
  tokens: List<TestClient> = [],
  ended_tokens: List<TestClient> = [],
  is_shut_out: Bool = false,
}

fn Keys.password(self) -> Text { @passwords.last() else panic("an account has a password") }

fn Keys.end_tokens(edit self) { @ended_tokens.append(replace(edit @tokens, [])) }

fn take_step(edit keys: Map<Text, Keys>, step: AccountStep) {
  match step {
    :log_in(name) | :change_password(name) => {
      edit own = keys.get(name.text) else return
      if own.is_shut_out { return }
      client = as_user(name.text).with_login(try_login(name.text, own.password()))
      own.tokens.push(client)
      if step is :log_in(_) { return }

      password = "password number {own.passwords.size}"
      reply = change_password(client, own.password(), password)
      own.end_tokens()
      own.passwords.push(password)
      own.tokens.push(as_user(name.text).with_login(reply))
    }
    :start_as(name) => {
      scenarios.start(["AGENCY_NAME={name.text}"])
      if keys.has(name.text) { return }
      for earlier in keys.keys().filter(other => other != "gale") {
        edit shut_out = keys.get(earlier) else panic("that's a key")
        shut_out.end_tokens()
        shut_out.is_shut_out = true
      }

      keys[name.text] = Keys { passwords: ["agency password"] }
    }
  }
}

test "after any logins, new passwords and starts, just the latest passwords and tokens work" (
  steps: AccountSteps,
) {
  with_server(() => {
    var keys = Map<Text, Keys>()
    keys["agency"] = Keys { passwords: ["agency password"], tokens: [log_in("agency")] }
    keys["gale"] = Keys { passwords: ["gale password"], tokens: [sign_up("gale")] }
    for step in steps { take_step(edit keys, step) }

    for name, own in keys {
      expect own.tokens.all(is_signed_in) and not own.ended_tokens.any(is_signed_in)
      for password in own.passwords {
        expected = if password != own.password() {
          401
        } else if own.is_shut_out {
          403
        } else {
          200
        }

        expect try_login(name, password).status() == expected
      }
    }
  })
}
