// The routes by which the agency admits developers to an auction. Anyone can sign up, so this is
// what keeps a developer from using a second account to get around the plot limit.
import error
import json { Json }
import server/http { Request, Response, Staff }
import server/verbs { Verbs }
import ./state { Bidder, State, agency_role, database }
import ./terms { max_bidders }

pub fn add_routes(edit router: http.Router<Text>) {
  router.write("PUT /auctions/:id/bidders/:name", admit)
  router.read("GET /auctions/:id/bidders", list)
}

fn admit(agency: Staff<Text>, request: Request, id: Str, name: Str) -> Response {
  database.write(request, agency, (state, tx) => {
    _ = state.still_open_auction(id, tx.now)

    // `by_name` would miss a name with an @, which it takes for an unconfirmed email address. No
    // name is confirmed here, so the agency has to know whose account it's admitting.
    developer = error.found(tx.members.any_by_name(name))
    if developer.role >= agency_role {
      fail error.conflict("the agency can't bid", code: "not_a_developer")
    }

    if state.bidders.has((id, developer.id)) { return http.empty(204) }

    state.bidders.insert((id, developer.id), Bidder { name: developer.name })
    if state.bidders.count_under(id) > max_bidders {
      fail error.conflict("this auction has no room for another bidder", code: "too_many_bidders")
    }

    http.empty(204)
  })
}

pub data BiddersResponse is Json { bidders: List<Text> }

fn list(_: Staff<Text>, request: Request, id: Str) -> BiddersResponse {
  database.read(request, state => admitted(state, id))
}

pub fn admitted(state: State, id: Str) -> BiddersResponse {
  _ = error.found(state.auctions.get(id))
  BiddersResponse { bidders: state.bidders.all().under(id).values().map(bidder => bidder.name) }
}
