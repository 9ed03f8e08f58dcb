import server/scenarios { anonymous, kill, start, stored_rows }
import ./lab { sign_up, with_server }

test "a project is saved once for each idempotency key, and survives a crash" with scenarios {
  with_server(() => {
    ann = sign_up("ann").with_header("idempotency-key", "k")
    for _ in 0..2 {
      expect ann.post("/projects", `{"name":"Well 7"}`).status() == 201
    }

    kill()
    start([])
    expect stored_rows("projects").size == 1
  })
}

test "a project needs a name and a signed-in creator" with scenarios {
  with_server(() => {
    expect sign_up("ann").post("/projects", `{"name":" "}`).status() == 400
    expect anonymous().post("/projects", `{"name":"Well 7"}`).status() == 401
  })
}
