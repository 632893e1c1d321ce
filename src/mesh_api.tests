import server/scenarios { anonymous, count_writes_containing, kill, start }
import ./scenes { new_radio, admin, with_server, with_token }

with scenarios

test "a radio outlasts a crash, and its name can't be used again" {
  with_server(() => {
    _ = new_radio("barn")
    kill()
    start([])
    expect admin().post("/radios", `{"name":"barn"}`).text_at("error") == "name_taken"
  })
}

test "a name has just one spelling" {
  with_server(() => {
    for name in ["", "Barn", "barn ", "a/b", "ADMIN_TOKEN", "b".repeat(41)] {
      expect admin().post("/radios", "\{\"name\":\"{name}\"}").status() == 400
    }
  })
}

test "only the administrator adds radios" {
  with_server(() => {
    silo = `{"name":"silo"}`
    expect anonymous().post("/radios", silo).status() == 401
    expect with_token("stranger", "a-token-that-was-never-issued").post("/radios", silo).status()
      == 401
    expect new_radio("barn").post("/radios", silo).status() == 403
  })
}

test "a radio's token is never saved" {
  with_server(() => {
    added = admin().with_header("idempotency-key", "k").post("/radios", `{"name":"barn"}`)
    expect count_writes_containing("barn") > 0
    expect count_writes_containing(added.text_at("token")) == 0
  })
}
