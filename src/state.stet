// The stored data, and the rules that every change to it follows.
import server/saved_state { Tx }
import server/store
import ./terms { Terms }

// The role of the agency's accounts. Everyone who signs up is a developer, with role 0.
pub const agency_role = 1

pub data Auction { terms: Terms }

pub type State { pub auctions: store.Table<Text, Auction> = store.Table() }
pub State is store.Tables

pub const database = saved_state.Database<State>.new()

pub State is saved_state.Stored {
  keeps_members = true

  fn rules(before: State, after: State, edit tx: Tx) {
    // A new table won't compile until it's listed here. Give it a rule, and test that in
    // state.tests.
    State { auctions } = after

    by_agency = auctions.all_changes(before.auctions, (_, earlier, _) => {
      earlier is not none or tx.role >= agency_role
    })

    tx.guard_rule("only the agency announces an auction", by_agency)

    same_terms = auctions.all_changes(before.auctions, (_, earlier, later) => {
      earlier is none or earlier?.terms == later?.terms
    })

    tx.guard_rule("published terms never change", same_terms)
  }
}
