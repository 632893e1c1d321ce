import tasks
import time
import server/scenarios { power_loss, start }
import ./homes { fast, size, slow, the_route, watch_body, watch_home, with_homes, with_route }
import ./scenes { admin, cancel, count_of, new_test, shown, status_of }

with scenarios

test "a watch queues its first test at once, and outlasts a restart" {
  with_homes(_ => {
    made = watch_home("h1", every_hours: 6)
    expect made.status() == 201 and made.text_at("name") == "h1"
    expect made.json_at("route") == `["gw","ridge","mast","h1"]`
    expect made.int_at("bytes") == 5_000_000 and made.int_at("slow_below_kbps") == 5000
    expect made.int_at("every_hours") == 6 and made.int_at("skipped") == 0
    expect made.text_at("next_at").starts_with("2027-03-01T12:00")
    expect time.parse(made.text_at("next_at"))
      == time.parse(made.text_at("latest.queued_at")).map(queued => queued + 6h)
    expect made.text_at("latest.status") == "waiting" and made.text_at("latest.watch") == "h1"

    power_loss()
    start([])
    expect admin().get("/watches/h1").body == made.body
    expect admin().get("/tests").json_at("items") == "[{made.json_at("latest")}]"
    expect admin().get("/watches/h2").status() == 404
  })
}

test "watches are listed by name, in pages" {
  with_homes(_ => {
    made = ["h3", "h1", "h2"].map(home => watch_home(home))
    first = admin().get("/watches?limit=2")
    expect first.json_at("items") == "[{made[1].body},{made[2].body}]"
    expect admin().get("/watches?from={first.text_at("next")}").body
      == "\{\"items\":[{made[0].body}]}"
  })
}

test "a watch that's refused adds no watch and no test" {
  with_homes(network => {
    made = watch_home("h1")
    body = watch_body("h2", ["gw", "ridge", "mast", "h2"])
    for hours in ["0", "169", "1.5", `"6"`] {
      expect admin().post("/watches", body.replace(":24}", ":{hours}}")).status() == 400
    }

    expect admin().post("/watches", watch_body("H2", ["gw", "ridge"])).status() == 400
    expect network.radio("h2").post("/watches", body).status() == 403
    refusals = [
      (watch_home("h2", bytes: 624), 400, "too_small"),
      (watch_home("h2", bytes: 50_000_001), 409, "too_large"),
      (admin().post("/watches", watch_body("h2", ["gw", "mast"])), 404, "unknown_link"),
      (watch_home("h1"), 409, "name_taken"),
    ]

    for (reply, status, code) in refusals {
      expect reply.status() == status and reply.text_at("error") == code
    }

    expect admin().get("/watches").json_at("items") == "[{made.body}]"
    expect count_of("/tests") == 1
    expect watch_home("h2", every_hours: 168, bytes: 625).status() == 201
    expect watch_home("h3", every_hours: 1, bytes: 50_000_000).status() == 201
  })
}

test "a watch gets its test's refusal before it's told that its name is taken" {
  with_route(_ => {
    expect admin().post("/watches", watch_body("w", the_route)).status() == 201
    refusals = [
      (watch_body("w", the_route, bytes: 624), 400, "too_small"),
      (watch_body("w", ["gw", "mast"]), 404, "unknown_link"),
      (watch_body("w", the_route, bytes: 50_000_001), 409, "too_large"),
      (watch_body("w", the_route), 409, "name_taken"),
    ]

    for (body, status, code) in refusals {
      reply = admin().post("/watches", body)
      expect reply.status() == status and reply.text_at("error") == code
    }

    expect count_of("/tests") == 1
  })
}

test "of several requests for one name at the same time, one makes the watch" {
  with_homes(_ => {
    statuses = simulate(only: [], () => tasks.map_index(3, _ => watch_home("h1").status()))
    expect statuses.sorted() == [201, 409, 409]
    expect count_of("/tests") == 1
  })
}

test "a watch's slow test is listed as a trace, and no other test names the watch" {
  with_homes(network => {
    _ = watch_home("h1")
    id = network.measure("gw", "h1", slow)
    traces = admin().get("/traces")
    expect traces.text_at("items.0.id") == id and traces.text_at("items.0.watch") == "h1"
    expect admin().get("/watches/h1").json_at("latest") == traces.json_at("items.0")

    for other in [network.measure("gw", "ridge", fast), new_test(["gw", "ridge"], size)] {
      expect not shown(other).body.contains("watch")
    }
  })
}

test "a watch's history has the tests that it queued, and not their narrower tests" {
  with_homes(network => {
    for home in ["h1", "h2"] { _ = watch_home(home) }
    id = network.measure("gw", "h1", slow)
    expect admin().get("/watches/h1/tests").json_at("items") == "[{shown(id).body}]"
    expect admin().get("/watches/h3/tests").status() == 404
  })
}

test "a deleted watch's test goes on, and a new watch of that name has no history" {
  with_homes(network => {
    first = watch_home("h1").text_at("latest.id")
    expect admin().delete("/watches/h1").status() == 204
    for path in ["/watches/h1", "/watches/h1/tests"] { expect admin().get(path).status() == 404 }
    expect admin().delete("/watches/h1").status() == 404
    expect count_of("/watches") == 0 and status_of(first) == "waiting"

    again = watch_home("h1")
    expect network.measure("gw", "h1", fast) == first
    expect shown(first).text_at("watch") == "h1"
    expect admin().get("/watches/h1").body == again.body
    expect admin().get("/watches/h1/tests").json_at("items") == "[{again.json_at("latest")}]"
  })
}

test "a link can't be removed while a watch crosses it, in either direction" {
  with_homes(_ => {
    cancel(watch_home("h1").text_at("latest.id"))
    for link in ["gw/ridge", "mast/ridge", "mast/h1"] {
      refused = admin().delete("/links/{link}")
      expect refused.status() == 409 and refused.text_at("error") == "in_use"
    }

    expect admin().delete("/links/mast/h2").status() == 204
    expect admin().delete("/watches/h1").status() == 204
    expect admin().delete("/links/mast/h1").status() == 204
  })
}
