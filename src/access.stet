// Who is calling: the administrator, or one of the radios.

import codec
import error
import keys { Key, Keys }
import settings
import server/auth
import server/http
import server/verbs
import ./state { database }

pub const radio_role = 0
pub const admin_role = 1

// Only a radio has a `token_hash`, which is that of the token that it signed in with.
pub data Caller { name: Text, token_hash: Text? = none }

pub type Admin = http.Staff<Caller>

// The administrator can't stand in for a radio.
pub check RadioCaller { pub readonly by: http.SignedIn<Caller> }

pub RadioCaller is verbs.Caller<Caller> {
  checks = ["radio"]
  fn admit(take by: http.SignedIn<Caller>, _given: (), edit _tx: verbs.NoDatabase) -> RadioCaller {
    if by.role != radio_role { fail error.forbidden() }
    RadioCaller { by }
  }
}

pub fn RadioCaller.name(self) -> Str { @by.id.name }

pub fn admin_token_from_settings() -> Key {
  token = Keys.get("ADMIN_TOKEN") else fail settings.invalid("ADMIN_TOKEN", "it isn't set")
  if not keys.has_min_size(token, 16) {
    fail settings.invalid("ADMIN_TOKEN", "it needs at least 16 bytes")
  }

  token
}

// A radio's id is its name. The administrator's is in capitals, so no radio can share it.
pub fn sign_in(admin_token: Key, request: http.SignInRequest) -> auth.SignIn<Caller> {
  // The rules tell the administrator by role, and only the administrator's token gives that role.
  claim if result is :known(caller) and caller.role != 0 {
    caller.caller_id.name == "ADMIN_TOKEN"
      and any auth.verify_key(_, _, key) returned some(_) { identical(key, admin_token) }
  }

  proof = auth.verify_key("ADMIN_TOKEN", request.bearer(), admin_token) catch e {
    return auth.key_unavailable(e)
  }

  if proof is not none {
    return auth.by_proof_lookup_with_id(
      proof,
      proved => :found(Caller { name: proved.id }, admin_role),
      admin => admin.name,
    )
  }

  auth.by_hash_with_id(request.bearer(), hash => find_radio(codec.hex(hash)), radio => radio.name)
}

fn find_radio(token_hash: Str) -> auth.LookupResult<Caller> {
  name = database.state().mesh.radio_with_token(token_hash) else return :unknown
  :found(Caller { name, token_hash }, radio_role)
}
