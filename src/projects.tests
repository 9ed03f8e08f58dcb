import server/scenarios { anonymous, kill, start }
import ./lab { sign_up, with_server }

test "a project is saved once for each idempotency key, and survives a crash" with scenarios {
  with_server(() => {
    ann = sign_up("ann").with_header("idempotency-key", "k")
    for _ in 0..2 {
      expect ann.post("/projects", `{"name":"Well 7"}`).status() == 201
    }

    kill()
    start([])
    expect ann.get("/projects").int_at("items.size") == 1
  })
}

test "a project needs a name and a signed-in creator" with scenarios {
  with_server(() => {
    expect sign_up("ann").post("/projects", `{"name":" "}`).status() == 400
    expect anonymous().post("/projects", `{"name":"Well 7"}`).status() == 401
  })
}

test "a member's projects are listed in pages" with scenarios {
  with_server(() => {
    (ann, bo) = (sign_up("ann"), sign_up("bo"))
    for client in [ann, ann, ann, bo] { _ = client.post("/projects", `{"name":"Well 7"}`) }

    first = ann.get("/projects?limit=2")
    rest = ann.get("/projects?limit=2&from={first.text_at("next")}")
    expect first.int_at("items.size") == 2 and rest.int_at("items.size") == 1
    expect rest.json_at("next") == "null"
  })
}
