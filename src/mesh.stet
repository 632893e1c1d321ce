// The map of the network, as the administrator has entered it.

import error
import server/store

const max_radios = 1000
const max_channels = 1000
const max_earshot_pairs = 50_000

// Names have just one spelling, so that two tests can't overlap by naming one thing in two ways.
pub type Name = Text
  where is_name(it), "must be 1 to 40 lower-case letters, digits, hyphens or underscores"

fn is_name(text: Str) -> Bool {
  1 <= text.size <= 40 and text.bytes.all(byte => byte is 'a'..='z' | '0'..='9' | '-' | '_')
}

pub data Radio { token_hash: Text }
pub data RadioIndexes { token_hash: store.Index<Text> }

pub RadioIndexes is store.Indexes<Text, Radio> {
  fn add_keys(edit self, _name: Text, radio: Radio) { @token_hash.add_unique(radio.token_hash) }
}

pub data Channel {}

pub type ByteCount = Int where 0 <= it <= 1_000_000_000_000

// Both directions of a link draw on its one allowance.
pub data Link { channel: Name, daily_allowance_bytes: ByteCount }

// Links and earshot have no direction, so each is kept under its two radios' names in order.
pub type Pair = (Text, Text)

pub fn pair(a: Str, b: Str) -> Pair {
  claim (result.0 == a and result.1 == b) or (result.0 == b and result.1 == a)
  claim result.0 <= result.1

  if a <= b { (a, b) } else { (b, a) }
}

pub data Earshot {}
pub data EarshotIndexes { radio: store.Index<Text> }

pub EarshotIndexes is store.Indexes<Pair, Earshot> {
  fn add_keys(edit self, radios: Pair, _earshot: Earshot) {
    @radio.add(radios.0)
    @radio.add(radios.1)
  }
}

pub data Mesh {
  radios: store.Table<Text, Radio, store.InMemory, RadioIndexes> = store.Table(),
  channels: store.Table<Text, Channel> = store.Table(),
  links: store.Table<Pair, Link> = store.Table(),
  earshot: store.Table<Pair, Earshot, store.InMemory, EarshotIndexes> = store.Table(),
}

pub Mesh is store.Tables

// ## Radios

pub fn Mesh.radio_with_token(self, token_hash: Str) -> Text? {
  (name, _) = try @radios.find(it => it.token_hash, token_hash)
  name
}

pub fn Mesh.add_radio(edit self, name: Name, token_hash: Str) {
  if @radios.has(name) {
    fail error.conflict("a radio has that name", code: "name_taken")
  }

  if @radios.size() >= max_radios { fail over_quota() }
  @radios.insert(name, Radio { token_hash })
}

pub fn Mesh.replace_token(edit self, name: Str, token_hash: Str) {
  if not @radios.has(name) { fail unknown_radio() }
  @radios.put(name, Radio { token_hash })
}

pub fn Mesh.remove_radio(edit self, name: Str) {
  if not @radios.has(name) { fail unknown_radio() }
  for radios in @earshot.all_with_key(it => it.radio, name).keys() {
    if @links.has(radios) { fail in_use("the radio has a link") }
    @earshot.remove(radios)
  }

  @radios.remove(name)
}

// ## Channels

pub fn Mesh.add_channel(edit self, name: Name) {
  if @channels.has(name) {
    fail error.conflict("a channel has that name", code: "name_taken")
  }

  if @channels.size() >= max_channels { fail over_quota() }
  @channels.insert(name, Channel {})
}

pub fn Mesh.remove_channel(edit self, name: Str) {
  if not @channels.has(name) { fail unknown_channel() }
  for row in @links.all() {
    if row.value().channel == name { fail in_use("a link uses the channel") }
  }

  @channels.remove(name)
}

// ## Earshot

pub fn Mesh.add_earshot(edit self, radios: Pair) {
  claim if succeeds { @earshot.row(radios) is not none }

  error.check(radios.0 != radios.1, "two different radios are needed", code: "same_radio")
  if not (@radios.has(radios.0) and @radios.has(radios.1)) { fail unknown_radio() }
  if @earshot.has(radios) { return }
  if @earshot.size() >= max_earshot_pairs { fail over_quota() }
  @earshot.insert(radios, Earshot {})
}

pub fn Mesh.remove_earshot(edit self, radios: Pair) {
  if not @earshot.has(radios) { fail error.not_found() }
  if @links.has(radios) { fail in_use("linked radios hear each other") }
  @earshot.remove(radios)
}

// ## Links

pub fn Mesh.channel_between(self, a: Str, b: Str) -> Name? { @links.get(pair(a, b))?.channel }

// Linked radios hear each other, whether or not the administrator has said so.
pub fn Mesh.put_link(edit self, radios: Pair, link: Link) {
  @add_earshot(radios)
  if not @channels.has(link.channel) { fail unknown_channel() }
  @links.put(radios, link)
}

// The radios stay within earshot, since taking a link down doesn't move them.
pub fn Mesh.remove_link(edit self, radios: Pair) {
  if not @links.has(radios) { fail error.not_found() }
  @links.remove(radios)
}

// ## Refusals

fn unknown_radio() -> error.Error {
  error.new(404, "there's no such radio", code: "unknown_radio")
}

fn unknown_channel() -> error.Error {
  error.new(404, "there's no such channel", code: "unknown_channel")
}

fn in_use(take reason: error.Sentence) -> error.Error { error.conflict(reason, code: "in_use") }

fn over_quota() -> error.Error {
  error.conflict("the map has no room for more", code: "over_quota")
}
