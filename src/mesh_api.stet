// The administrator's routes for entering the map.

import codec
import json { Json }
import time
import server/auth
import server/http { Created, Reply, Request, Response }
import server/verbs { Verbs }
import ./access { Admin, Caller }
import ./map_changes
import ./mesh { ByteCount, Link, Name, Pair, pair }
import ./paging { Listed, Paging }
import ./state { State, database }

pub fn add_routes(edit router: http.Router<Caller>) {
  router.read("GET /radios", list_radios)
  router.write("POST /radios", add_radio)
  router.write("POST /radios/:name/token", replace_token)
  router.write("DELETE /radios/:name", remove_radio)
  router.read("GET /silent-radios", list_silent_radios)

  router.read("GET /channels", list_channels)
  router.write("POST /channels", add_channel)
  router.write("DELETE /channels/:name", remove_channel)

  router.read("GET /earshot", list_earshot)
  router.write("PUT /earshot/:a/:b", add_earshot)
  router.write("DELETE /earshot/:a/:b", remove_earshot)

  router.read("GET /links", list_links)
  router.write("PUT /links/:a/:b", put_link)
  router.write("DELETE /links/:a/:b", remove_link)
}

data Named is Json { name: Name }

// ## Radios

fn list_radios(_: Admin, request: Request, paging: Paging) -> Listed<Text> {
  database.read(request, state => {
    Listed.of(state.mesh.radios.all().page(paging.from, paging.limit, (name, _) => some(copy name)))
  })
}

fn list_silent_radios(_: Admin, request: Request, paging: Paging) -> Listed<Text> {
  database.read(request, state => {
    Listed.of(state.silent.all().page(paging.from, paging.limit, (name, _) => some(copy name)))
  })
}

fn add_radio(admin: Admin, request: Request, radio: Named) -> Response {
  token = auth.new_token()
  database.write(request, admin, (state, _) => {
    state.mesh.add_radio(radio.name, codec.hex(token.hash))
    Created(radio).respond().with_token("token", token)
  })
}

fn replace_token(admin: Admin, request: Request, name: Name) -> Response {
  token = auth.new_token()
  database.write(request, admin, (state, _) => {
    state.mesh.replace_token(name, codec.hex(token.hash))
    http.json_of(200, Named { name }).with_token("token", token)
  })
}

fn remove_radio(admin: Admin, request: Request, name: Name) -> Response {
  database.write(request, admin, (state, _) => {
    map_changes.remove_radio(edit state, name)
    http.empty(204)
  })
}

// ## Channels

fn list_channels(_: Admin, request: Request, paging: Paging) -> Listed<Text> {
  database.read(request, state => {
    Listed.of(
      state.mesh.channels.all().page(paging.from, paging.limit, (name, _) => some(copy name))
    )
  })
}

fn add_channel(admin: Admin, request: Request, channel: Named) -> Response {
  database.write(request, admin, (state, _) => {
    state.mesh.add_channel(channel.name)
    Created(channel).respond()
  })
}

fn remove_channel(admin: Admin, request: Request, name: Name) -> Response {
  database.write(request, admin, (state, _) => {
    state.mesh.remove_channel(name)
    http.empty(204)
  })
}

// ## Earshot

fn list_earshot(_: Admin, request: Request, paging: Paging) -> Listed<Pair> {
  database.read(request, state => {
    Listed.of(
      state.mesh.earshot.all().page(paging.from, paging.limit, (radios, _) => some(copy radios))
    )
  })
}

fn add_earshot(admin: Admin, request: Request, a: Name, b: Name) -> Response {
  database.write(request, admin, (state, _) => {
    map_changes.add_earshot(edit state, pair(a, b))
    http.empty(204)
  })
}

fn remove_earshot(admin: Admin, request: Request, a: Name, b: Name) -> Response {
  database.write(request, admin, (state, _) => {
    state.mesh.remove_earshot(pair(a, b))
    http.empty(204)
  })
}

// ## Links

data LinkView is Json {
  radios: Pair,
  channel: Text,
  daily_allowance_bytes: ByteCount,
  used_today_bytes: ByteCount,
}

fn view_link(state: State, radios: Pair, link: Link, now: Moment) -> LinkView {
  LinkView {
    radios,
    channel: link.channel,
    daily_allowance_bytes: link.daily_allowance_bytes,
    used_today_bytes: state.usage.on(radios, time.date(now)),
  }
}

fn list_links(_: Admin, request: Request, paging: Paging) -> Listed<LinkView> {
  now = Clock.now()
  database.read(request, state => {
    page = state.mesh.links.all().page(paging.from, paging.limit, (radios, link) => {
      some(view_link(state, radios, link, now))
    })

    Listed.of(page)
  })
}

data LinkSettings is Json { channel: Name, daily_allowance_bytes: ByteCount }

fn put_link(admin: Admin, request: Request, a: Name, b: Name, sent: LinkSettings) -> Response {
  link = Link { channel: sent.channel, daily_allowance_bytes: sent.daily_allowance_bytes }
  database.write(request, admin, (state, tx) => {
    radios = pair(a, b)
    map_changes.put_link(edit state, radios, link, tx.now)
    http.json_of(200, view_link(state, radios, link, tx.now))
  })
}

fn remove_link(admin: Admin, request: Request, a: Name, b: Name) -> Response {
  database.write(request, admin, (state, _) => {
    map_changes.remove_link(edit state, pair(a, b))
    http.empty(204)
  })
}
