# Bids on Windy Neighbors

This is an HTTP service that awards offshore wind plots from sealed bids. A wind farm slows the air
for those behind it, so what a plot is worth depends on which of its neighbors are built.

An agency enters a map of plots, and how often the wind blows from each direction. Each developer
seals a price for the plots that it wants, and a discount for every step of wind that a plot loses to
other farms. At closing the service compares every layout, including those that leave plots empty as
buffers. It publishes the one that raises the most, and explains each winner's discount.

## Running an auction

Build the server and start it. The two settings create the agency's account. This is enough to try
it out, but read [Hosting it](#hosting-it) before any real use.

    stet build
    AGENCY_NAME=agency AGENCY_PASSWORD='a long password' tmp/main

Run the examples in another terminal, in order. They need curl 7.82 or later, Python 3 and GNU date.

**1. The agency logs in, and a developer signs up.** Each gets a token to send with its requests.

```sh
url=127.0.0.1:8080
field() { python3 -c "import json, sys; print(json.load(sys.stdin)['$1'])"; }
agency=$(curl -s $url/login --json '{"name": "agency", "password": "a long password"}' | field token)
gale=$(curl -s $url/join --json '{"name": "gale", "password": "another password"}' | field token)
```

**2. The agency announces an auction, admits the developer, and the developer seals its bid.** This
auction has three plots in a row, with the wind mostly from the west. It closes after ten seconds, so
run this block all at once.

```sh
announce() {
  id=$(curl -s $url/auctions --oauth2-bearer $agency --json '{
    "title": "Outer Bank", "closes_at": "'$(date -u -d '10 seconds' +%FT%TZ)'",
    "step_percent": 5, "reserve": 50, "plot_limit": 3,
    "site": {
      "plots": [{"name": "A", "east": 0, "north": 0},
                {"name": "B", "east": 1000, "north": 0},
                {"name": "C", "east": 2000, "north": 0}],
      "wind_from": {"w": 75, "n": 25},
      "wake": {"loss_percent": 40, "reach": 2500}}}' | field id)
}

announce
curl -s -X PUT $url/auctions/$id/bidders/gale --oauth2-bearer $agency
curl -s -X PUT $url/auctions/$id/bid --oauth2-bearer $gale --json '{"offers": [
  {"plot": "A", "price": 200, "discount_per_step": 20},
  {"plot": "B", "price": 80, "discount_per_step": 10},
  {"plot": "C", "price": 200, "discount_per_step": 20}]}'
```

A bid needn't cover every plot. Until closing, its developer can replace it whole or withdraw it.
Nobody else can read it, not even the agency.

The agency can't edit an auction or take back an admission, since bidders rely on those. Anyone can
sign up under any free name, even an email address, and nothing checks that it's theirs. So the agency
should get the exact name from the developer before admitting it. A rival who's admitted under a
firm's name, or a look-alike, has a second plot limit.

**3. The auction closes by itself, and anyone can read the awards,** which name their winners.

```sh
sleep 11
curl -s $url/auctions/$id/awards
```

A and C are awarded. B stays empty, since it would pay 50 and take 60 more off C. C's award says:

> gale bid 200.00 for C, which loses 6.00% of its wind (6.00% to A). That is 1 whole step of 5.00%
> at 20.00 each, so it gets 20.00 off and pays 180.00.

Each empty plot has a `buffer_for`, which names the awarded plots that a farm on it would take wind
from, even if nobody bid for it. Saying why it's empty would give away losing bids or conditions.

## How an auction is decided

1. **Each plot loses wind to the farms upwind of it.** Positions and `reach` are in meters.
   `wind_from` gives percentages for `n`, `ne`, `e`, `se`, `s`, `sw`, `w` and `nw`, which add up to 100.
   Seen from a plot, a farm is upwind for the one of those that's nearest to its bearing. It takes
   `that direction's share × loss_percent × (1 − distance / reach)` of the plot's wind, and nothing
   beyond `reach`. The distance is rounded down to a meter, and the loss to 0.01%. Losses to several
   farms add up, to at most 100%. This is a rule that a bidder can check by hand, and not a model of
   the air.
2. **Lost wind lowers the price.** An offer loses its `discount_per_step` for each whole
   `step_percent` of lost wind, even if the farm that takes it is the developer's own.
3. **The greatest total price wins,** among the outcomes where every price is at least `reserve`,
   nobody has more than `plot_limit` plots, and every winner's [conditions](#conditions) are kept. So
   a developer may get its second choice, and a plot may stay empty to keep a neighbor's wind.
4. **A tie goes to the earlier bid.** The first plot in the map's list where two such outcomes differ
   decides. There an earlier bid beats a later one, and any bid beats an empty plot.

It's safe to send a bid again, as after a timeout. If it has the same offers and conditions as the
developer's standing bid, in the same order, it keeps that bid's place in a tie and its `sealed_at`.
Any other bid gives up the place, and so does withdrawing.

## Conditions

A bid can say what its developer can take on. Each condition is optional, and they can be combined.
They limit which offers can win, and never change how a price is worked out.

| Condition | Its form | What it means |
|-|-|-|
| `max_plots` | A whole number from 1 to 16 | The developer wins at most this many plots. The published limit still applies. |
| `one_of` | Groups of two or more plots that the bid offers for, with no plot named twice | It wins at most one plot from each group. |
| `max_lost_percent`, in an offer | 0 to 100 | That offer wins only if its plot's published `lost_percent` is at most this, counting the developer's own farms. |

This runs the same auction again, with all three:

```sh
announce
curl -s -X PUT $url/auctions/$id/bidders/gale --oauth2-bearer $agency
curl -s -X PUT $url/auctions/$id/bid --oauth2-bearer $gale --json '{
  "max_plots": 2, "one_of": [["A", "B"]], "offers": [
  {"plot": "A", "price": 200, "discount_per_step": 20},
  {"plot": "B", "price": 80, "discount_per_step": 10},
  {"plot": "C", "price": 200, "discount_per_step": 20, "max_lost_percent": 5}]}'

sleep 11
curl -s $url/auctions/$id/awards
```

Now gale gets only A, since C would lose 6% to it.

A malformed condition gets 400. Conditions are only ever shown to their own developer, even if it
wins, though others may guess at them from who wins what.

## Routes and limits

| Route | Who | What it does |
|-|-|-|
| `POST /join`, `POST /login` | anyone | It signs a developer up, or logs in, and returns a `token`. |
| `POST /logout` | signed in | It ends that token's session. |
| `POST /password` | signed in | It changes `old_password` to `new_password`, ends all earlier tokens, and returns a new `token`. |
| `POST /auctions` | agency | It announces an auction. |
| `GET /auctions` | anyone | It lists auctions, newest first, `?limit=50` at a time. Pass a page's `next` as `from`. |
| `GET /auctions/:id` | anyone | It shows the `terms`, the `status` (open, closed, awarded or cancelled), any `held_until` or `cancellation`, and in `shadows` what each farm would take from each plot. |
| `POST /auctions/:id/cancel` | agency | It cancels an auction with a `reason`, until its awards are published. |
| `PUT /auctions/:id/bidders/:name` | agency | It admits a developer, before closing. |
| `GET /auctions/:id/bidders` | agency | It lists who is admitted. |
| `PUT`, `DELETE /auctions/:id/bid` | admitted developer | It seals, replaces or withdraws its bid, before closing. |
| `GET /auctions/:id/bid` | developer | It shows its own bid, with its conditions. |
| `GET /auctions/:id/awards` | anyone | It shows the awards and the empty plots, or 409 until they're published, or if it's cancelled. |
| `GET /healthz` | anyone | It says that the server is up. |

A refusal looks like `{"error": "closed", "message": "this auction has closed"}`.

An auction has at most 16 plots and 100 bidders, and at that size is decided in a few seconds, with or
without conditions. Auctions that close together are decided one at a time. Amounts and percentages
have up to two decimal places, and an amount is at most a trillion.

A title or a plot's name gets 400 if it's all white space or has a control character, and so does a
plot's name that begins or ends with white space. Zero-width spaces count as white space. **Other
look-alikes aren't caught,** such as a Latin and a Cyrillic "A", or an invisible character inside a
name.

## When something goes wrong

### Cancelling an auction

The agency can call off an auction until its awards are published, even after closing.

```sh
announce
curl -s $url/auctions/$id/cancel --oauth2-bearer $agency \
  --json '{"reason": "Plot C is in a shipping lane"}'
```

The reason has 1 to 500 bytes, and more than white space and control characters. The reply is the
auction as anyone now sees it, with the `status` `cancelled` and a field like this, which never changes:

    "cancellation": {"reason": "Plot C is in a shipping lane", "cancelled_at": "2027-03-01T09:05:00.112Z"}

The auction stays in the list, and awards no plot. Sealing or withdrawing a bid, admitting a developer,
asking for the awards and cancelling again all get 409 `cancelled`. A developer can still read back its
own bid, and the agency can still list who was admitted. To try again, announce a new auction. Nothing
carries over to it.

Published awards never change, even if the site then loses its permit. So cancelling an auction that
has them gets 409 `awarded`.

### An outage at closing

If the server is down at closing, or can't save, then nobody can seal a last bid. So if a closing is
saved more than a minute after `closes_at`, the awards are held for 24 hours from when it's saved.
Meanwhile the `status` is `closed`, no bid is unsealed or changed, and the agency can cancel. If it
doesn't, the auction is then decided as usual. During the hold, and only then, `GET /auctions/:id`
has a field like this, which a restart doesn't move:

    "held_until": "2027-03-02T12:05:00.112Z"

**An outage that's over by a minute after `closes_at` causes no hold,** however long it kept bids
out. The server needs a moment to start or to try a write again, so one that ends in the last second
or so of that minute may still cause one. A closing is timed from when the write that saves it
begins, so a disk that only hangs during that write causes none.

### A leaked password

Any account can change its password:

```sh
gale=$(curl -s $url/password --oauth2-bearer $gale \
  --json '{"old_password": "another password", "new_password": "a better password"}' | field token)
```

The reply is a login's, with a new token. The old password and all earlier tokens stop working. The
new password has the same rules as at sign-up: it has at least 8 characters, and isn't a well-known
one. A wrong old password gets 403, and nothing changes.

If a thief has changed the agency's password first, the host can
[shut that account out](#hosting-it). A developer has no such cure, though the agency can cancel the
auction.

Nothing undoes what a thief has already done, so a developer should read back its bid.

## Hosting it

**The host has to be independent of the agency.** The server's files aren't encrypted, so whoever can
read them can read the bids and their conditions. Its log shows who bid, and when.

| Setting | What it's for |
|-|-|
| `HOST`, `PORT` | The server listens here, on 127.0.0.1 and 8080 by default. |
| `DATA` | It saves its data in this folder, which is `data` by default. |
| `AGENCY_NAME`, `AGENCY_PASSWORD` | These create the agency's account. The password is only the account's first, so changing it here later does nothing. |
| `STET_BEHIND_PROXY` | Set this to `https` when there's a proxy in front. |
| `HOSTS` | This lists the site's names, such as `bids.example.com`. |

**Real use needs an HTTPS proxy in front, and the setting `STET_BEHIND_PROXY=https`.** The server
speaks plain HTTP, so without the proxy, anyone on the way can read passwords, tokens and bids.
Without the setting, everyone behind the proxy counts as one client, so a stranger who keeps guessing
at a developer's password can keep that developer from logging in. The proxy has to add each client's
address to `x-forwarded-for`, and reach the server from this machine or a private address. Put the
site's name in `HOSTS` too.

**Keep the clock right.** A clock that's fast, even briefly, can close and award an auction early, and
setting it back doesn't undo that.

**Watch more than `/healthz`.** It says `ok` even while nothing can be saved, as when the disk is full.
Writes then get 507 or 503, so watch for those too.

**Keep backups of the data folder.** If a crash leaves a data file damaged, the server can start again
without its last change, even though that change was accepted.

**Stop the server before you move or restore its data.** If the folder is swapped while it runs, a bid
can be accepted and then lost.

**If a thief has changed the agency's password,** stop the server and start it with a new name:

    AGENCY_NAME=agency2 AGENCY_PASSWORD='another long password' tmp/main

A start that creates an agency account shuts out every earlier one for good. Their tokens get 401,
and logging in gets 403 `shut_out`. Any other start shuts out nobody, such as one whose name is
taken, even by a developer, or whose password is refused. So check that the new account can log in,
and that the reply has `"role": 1`.

**Data from any earlier release still opens,** even with titles, names or reasons that would be refused
today, but you may not be able to go back. A release from before cancelling won't start once an auction
has been cancelled, and one from before holds won't once an auction has been held. One from before
conditions won't start once any bid has been sealed, unless it's told to drop the conditions.

## What's proved, and what's tested

A proof covers every input, while a test covers only those that it tries. All of the proofs have these
limits:
- They trust the library's store, sign-in and JSON, and times are by the server's clock.
- "The agency" is any account with the agency's role. That signing up doesn't give that role is only
  tested.
- "A developer" is one account, so a firm that gets two admitted has two plot limits.
- They don't cover what the server's files and log give away, or how long anything takes. The wait
  for the awards does hint at how many developers bid.

**These are proved of any awards that are saved,** given the auction's stored terms and all of its
stored bids (src/fairness.stet, src/state.stet, src/access.stet):
- Each winner pays its own offer for that plot, less its stated discount for each whole step of wind
  that's lost to the awarded farms.
- No price is below the reserve, or above the offer.
- No developer receives more plots than the limit, and no plot is awarded twice.
- No developer receives more plots than its `max_plots`, two from one of its `one_of` groups, or a
  plot whose `lost_percent` is above its offer's `max_lost_percent`.
- No other awards that keep those rules and conditions would raise more. Ties go as described above,
  by the bids' stored order. That this is the order in which they were sealed is only tested.
- An award's `upwind` names just the awarded farms that take wind from it, with the right amounts.
  They add up to its `lost_percent`, to at most 100%, and that gives its steps.

The first four are also checked as the awards are saved. Awards that were saved by an earlier
version aren't checked again.

**Lost wind is proved** to be exactly what the rule above gives (src/wind.stet). A farm takes nothing
unless the wind sometimes blows from its side of the plot.

**These are proved of every route and job** (src/state.stet, src/stages.stet, src/main.stet):
- Only the agency announces an auction or admits a bidder, and an admission never changes.
- Only its developer changes a bid, and only after admission and before closing.
- An auction never closes early, and never reopens once its closing is saved.
- A closing is held exactly if it's saved more than a minute late, and then for 24 hours. The hold's
  end never moves, and the auction isn't awarded until the clock has reached it.
- Only the agency cancels an auction, and the saved time is when it did so.
- A cancellation is final, and its reason and time never change. From then on, no bid or admission
  in that auction changes, and it's never awarded.
- A new auction's title and plot names, and a new cancellation's reason, pass the checks in
  src/texts.stet. That those checks refuse just the texts described above is only tested.
- An auction's saved terms and awards never change. `explanation`, `shadows` and `buffer_for` are
  worked out when they're read, so a new version can change those.
- A stored bid is only read for its own developer, or to decide and check a closed auction's awards.
  Each time that the bids are unsealed, the server checks that the auction has closed, and is neither
  held nor cancelled.

**These are proved of the function behind each request** (src/auctions.stet, src/bids.stet,
src/awards.stet, src/privacy.stet). That the route hands it the request unchanged, and sends back its
answer, is only tested.
- A well-formed bid is accepted exactly if it's in time, from an admitted developer, and for plots on
  the map of an auction that isn't cancelled. Its offers and conditions are saved as they were sent.
- Repeating a standing bid changes nothing in the tables that the awards are decided from. Any other
  bid that's accepted gets a new `sealed_at`. That it loses its place in a tie is only tested.
- A cancellation with a good reason is accepted exactly if the auction exists, and is neither awarded
  nor cancelled. The reason is saved as it was sent, and no other auction, bid or admission changes.
- `GET /auctions/:id` shows an auction as cancelled exactly if it is, with the saved reason and time.
  Asking for a cancelled auction's awards is refused.
- It shows `held_until` exactly during a hold, with the saved time and the status `closed`.
- The published winners, figures, revenue and empty plots are those of the saved awards.
- Apart from the awards, the five GET routes under /auctions show nothing of anyone else's bid or
  conditions, not even that there is a bid.
- The awards show no losing offer and no condition, even a winner's. If the same developers bid in
  the same order, changing those leaves the awards just as they were, unless it changes who wins
  what. So others can still guess at them from who wins what.

**These are only tested,** mostly by the scenes in src/scenes/:
- An auction is decided in the end, and its awards are published, even through crashes and races.
  Generated auctions of up to 10 plots, with and without conditions, are compared with a plain model.
  Three auctions of 16 plots and 100 bidders are compared with known answers. One has a buffer and
  ties, and both the reserve and the plot limit change its awards. Another is full of conditions, and
  has to take under ten seconds.
- An outage delays a closing just as long as it lasts, and a hold ends when its time comes.
- A new password ends the old one and its tokens, even in a race with a thief. Logging out ends just
  one token, and only a start that creates an agency account shuts out the earlier ones.
- With `STET_BEHIND_PROXY`, guesses from one address don't hold up a login from another.
- A malformed condition is refused with a message that says why, and a bad reason is refused too.
- Each refusal has the right status and error, and they come in the right order.
- The list of auctions comes in pages, newest first, and shows a cancelled auction as that.
- The job that decides an auction ends if that auction is cancelled meanwhile.
- A developer can be admitted, and is stored under its own name, which is the one that its awards show.
- A developer can read back or withdraw its bid, with its conditions.
- An auction's terms are saved and shown as they were sent.
- Each `explanation` is worded rightly, and `shadows` and `buffer_for` list the right plots.
- No reply to a write gives away someone else's bid.

To check all of this, run `stet prove --thorough` and then `stet test --thorough --scripts`. Without
`--thorough`, the script gets a development build, which may miss its ten seconds.
