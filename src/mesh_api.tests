import server/scenarios { anonymous, count_writes_containing, kill, start }
import ./scenes { admin, count_of, new_channel, new_radio, set_link, with_server, with_token }

with scenarios

test "a radio outlasts a crash, and its name can't be used again" {
  with_server(() => {
    _ = new_radio("barn")
    kill()
    start([])
    expect admin().post("/radios", `{"name":"barn"}`).text_at("error") == "name_taken"
  })
}

test "a name has just one spelling" {
  with_server(() => {
    for name in ["", "Barn", "barn ", "a/b", "ADMIN_TOKEN", "b".repeat(41)] {
      expect admin().post("/radios", "\{\"name\":\"{name}\"}").status() == 400
    }
  })
}

test "only the administrator adds radios" {
  with_server(() => {
    silo = `{"name":"silo"}`
    expect anonymous().post("/radios", silo).status() == 401
    expect with_token("stranger", "a-token-that-was-never-issued").post("/radios", silo).status()
      == 401
    expect new_radio("barn").post("/radios", silo).status() == 403
  })
}

test "a radio's token is never saved" {
  with_server(() => {
    added = admin().with_header("idempotency-key", "k").post("/radios", `{"name":"barn"}`)
    expect count_writes_containing("barn") > 0
    expect count_writes_containing(added.text_at("token")) == 0
  })
}

test "a radio's old token stops working once it's replaced, or the radio is removed" {
  with_server(() => {
    first = new_radio("barn")
    second = with_token("barn", admin().post("/radios/barn/token", "").text_at("token"))
    expect first.get("/radios").status() == 401
    expect second.get("/radios").status() == 403  // It's known, but it isn't the administrator.
    expect admin().delete("/radios/barn").status() == 204
    expect second.get("/radios").status() == 401
    expect admin().post("/radios/barn/token", "").status() == 404
  })
}

fn enter_barn_and_silo() {
  for name in ["barn", "silo"] { _ = new_radio(name) }
  new_channel("36")
}

test "a link is the same from either end, and puts its radios within earshot" {
  with_server(() => {
    enter_barn_and_silo()
    expect set_link("silo", "barn", "36", 5).status() == 200
    expect set_link("barn", "silo", "36", 7).status() == 200
    links = admin().get("/links")
    expect links.int_at("items.size") == 1 and links.int_at("items.0.daily_allowance_bytes") == 7
    expect admin().get("/earshot").json_at("items") == `[["barn","silo"]]`
  })
}

test "a link needs two known radios, a known channel and an allowance" {
  with_server(() => {
    enter_barn_and_silo()
    expect set_link("barn", "barn", "36").text_at("error") == "same_radio"
    expect set_link("barn", "mill", "36").text_at("error") == "unknown_radio"
    expect set_link("barn", "silo", "036").text_at("error") == "unknown_channel"
    expect set_link("barn", "silo", "36", -1).status() == 400
    expect admin().put("/links/barn/silo", `{"channel":"36"}`).status() == 400
    expect count_of("/earshot") == 0
  })
}

test "nothing that a link relies on can be removed before the link" {
  with_server(() => {
    enter_barn_and_silo()
    _ = set_link("barn", "silo", "36")
    for path in ["/radios/barn", "/radios/silo", "/channels/36", "/earshot/silo/barn"] {
      expect admin().delete(path).text_at("error") == "in_use"
    }

    expect admin().delete("/links/silo/barn").status() == 204
    expect admin().delete("/channels/36").status() == 204
    expect count_of("/channels") == 0
    expect count_of("/earshot") == 1
    expect admin().delete("/radios/silo").status() == 204
    expect count_of("/earshot") == 0
  })
}

test "earshot is entered and removed from either end" {
  with_server(() => {
    enter_barn_and_silo()
    expect admin().put("/earshot/silo/barn", "").status() == 204
    expect admin().put("/earshot/barn/silo", "").status() == 204
    expect admin().delete("/earshot/barn/silo").status() == 204
    expect admin().delete("/earshot/silo/barn").status() == 404
  })
}

test "a list comes in pages" {
  with_server(() => {
    enter_barn_and_silo()
    first = admin().get("/radios?limit=1")
    expect first.json_at("items") == `["barn"]`
    expect admin().get("/radios?from={first.text_at("next")}").body == `{"items":["silo"]}`
  })
}
