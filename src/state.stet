// The stored data, and the rules that every change to it has to pass.

import error
import server/saved_state { Tx }
import server/store
import ./mesh { Mesh }
import ./speed_test { SpeedTest }

pub data TestIndexes { is_open: store.Index<Bool> }

pub TestIndexes is store.Indexes<Text, SpeedTest> {
  fn add_keys(edit self, _id: Text, test: SpeedTest) { @is_open.add(test.is_open()) }
}

pub data State {
  mesh: Mesh = Mesh {},
  tests: store.Table<Text, SpeedTest, store.InMemory, TestIndexes> = store.Table(),  // oldest first
}

pub State is store.Tables

pub const database = saved_state.Database<State>.new()

pub State is saved_state.Stored {
  fn rules(before: State, after: State, edit tx: Tx) {
    // A new table won't compile until it's listed here.
    State { mesh: Mesh { radios: _, channels: _, links: _, earshot: _ }, tests: _ } = after

    tx.guard_rule(
      "linked radios hear each other",
      links_are_within_earshot(before.mesh, after.mesh),
    )
  }

  // A radio's token may be revoked while one of its requests is still on its way.
  fn check_caller(self, user: saved_state.AppUser, _now: Moment) {
    hash = user.key_hash else return
    if @mesh.radio_with_token(hash) is none { fail error.new(401, code: "token_revoked") }
  }
}

fn links_are_within_earshot(before: Mesh, after: Mesh) -> Bool {
  after.links.all_changes(
    before.links,
    (radios, _, link) => link is none or after.earshot.has(radios),
  )
    and after.earshot.all_changes(
      before.earshot,
      (radios, _, heard) => heard is not none or not after.links.has(radios),
    )
}
