// The map of the network, as the administrator has entered it.

import error
import server/store

const max_radios = 1000

// Names have just one spelling, so that two tests can't overlap by naming one thing in two ways.
pub type Name = Text
  where is_name(it), "must be 1 to 40 lower-case letters, digits, hyphens or underscores"

fn is_name(text: Str) -> Bool {
  1 <= text.size <= 40 and text.bytes.all(byte => byte is 'a'..='z' | '0'..='9' | '-' | '_')
}

pub data Radio { token_hash: Text }
pub data RadioIndexes { token_hash: store.Index<Text> }

pub RadioIndexes is store.Indexes<Text, Radio> {
  fn add_keys(edit self, _name: Text, radio: Radio) { @token_hash.add_unique(radio.token_hash) }
}

pub data Mesh { radios: store.Table<Text, Radio, store.InMemory, RadioIndexes> = store.Table() }

pub Mesh is store.Tables

pub fn Mesh.radio_with_token(self, token_hash: Str) -> Text? {
  (name, _) = try @radios.find(it => it.token_hash, token_hash)
  name
}

pub fn Mesh.add_radio(edit self, name: Name, token_hash: Str) {
  if @radios.has(name) {
    fail error.conflict("a radio has that name", code: "name_taken")
  }

  if @radios.size() >= max_radios { fail over_quota() }
  @radios.insert(name, Radio { token_hash })
}

fn over_quota() -> error.Error {
  error.conflict("the map has no room for more", code: "over_quota")
}
