import tasks
import server/scenarios
import ./lab { Lab, add_specimen_at, is_refused, new_lab, sign_up, with_server }

test "a project is hidden from all but its team" with scenarios {
  with_server(() => {
    Lab { curator, specialist, path } = new_lab()
    expect sign_up("bo").get(path).status() == 404
    expect specialist.get("{path}/team").int_at("items.size") == 2

    expect curator.delete("{path}/team/ann2").status() == 204
    expect specialist.get(path).status() == 404
    expect specialist.get("/projects").int_at("items.size") == 0
  })
}

test "only a curator changes the team, and one always remains" with scenarios {
  with_server(() => {
    Lab { curator, specialist, path } = new_lab()
    expect is_refused(specialist.put("{path}/team/ann2", `{"role":"curator"}`), 403, "not_curator")
    expect is_refused(specialist.delete("{path}/team/ann"), 403, "not_curator")
    expect is_refused(curator.put("{path}/team/ann", `{"role":"specialist"}`), 409, "last_curator")
    expect is_refused(curator.delete("{path}/team/ann"), 409, "last_curator")
    expect curator.put("{path}/team/nobody", `{"role":"curator"}`).status() == 404
  })
}

test "when two curators remove each other at once, one of them stays" with scenarios {
  with_server(() => {
    Lab { curator, specialist, path } = new_lab()
    expect curator.put("{path}/team/ann2", `{"role":"curator"}`).status() == 200
    statuses = simulate(
      only: [],
      () => tasks.all(
        () => curator.delete("{path}/team/ann2").status(),
        () => specialist.delete("{path}/team/ann").status(),
      ),
    )

    expect statuses is (204, 404) | (404, 204)
  })
}

test "nobody can join under a name that a curator couldn't add" with scenarios {
  with_server(() => {
    reply =
      scenarios.anonymous().post("/join", `{"name":"bo@example.org","password":"a long password"}`)
    expect is_refused(reply, 400, "bad_name")
  })
}

test "a full disk doesn't stop a curator from taking away someone's rights" with scenarios {
  with_server(() => {
    Lab { curator, specialist, path } = new_lab()
    expect curator.put("{path}/team/ann2", `{"role":"curator"}`).status() == 200
    lab.fill_disk()
    expect curator.post("/projects", `{"name":"a"}`).status() == 507

    expect curator.put("{path}/team/ann2", `{"role":"specialist"}`).status() == 200
    expect is_refused(specialist.post("{path}/close", ""), 403, "not_curator")
    expect curator.with_header("idempotency-key", "k").delete("{path}/team/ann2").status() == 204
    expect specialist.get(path).status() == 404
  })
}

test "a mark outlasts its author's place on the team, and is theirs again if they return"
    with scenarios {
  with_server(() => {
    team = new_lab()
    (ann, bo, slide) = (team.curator, team.specialist, team.add_stack([[55, 10, 95]]))
    specimen = add_specimen_at(bo, slide, [(0, 0)])
    seat = "{team.path}/team/{bo.name}"

    expect ann.delete(seat).status() == 204
    expect lab.summary(team.close()) == "1 [0]"
    expect lab.correct(bo, specimen, 0, 200).status() == 404

    expect ann.put(seat, `{"role":"specialist"}`).status() == 200
    expect lab.correct(bo, specimen, 0, 200).status() == 200
    expect lab.summary(team.proposal()) == "2 [200]"
  })
}
