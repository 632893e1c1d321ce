// The stored data, and the rules that every change to it has to pass.

import error
import server/saved_state { Tx }
import server/store
import ./mesh { Mesh }

pub data State { mesh: Mesh = Mesh {} }

pub State is store.Tables

pub const database = saved_state.Database<State>.new()

pub State is saved_state.Stored {
  fn rules(_before: State, _after: State, edit _tx: Tx) {}

  // A radio's token may be revoked while one of its requests is still on its way.
  fn check_caller(self, user: saved_state.AppUser, _now: Moment) {
    hash = user.key_hash else return
    if @mesh.radio_with_token(hash) is none { fail error.new(401, code: "token_revoked") }
  }
}
