import server/scenarios
import ./lab { cite, is_refused, new_lab, shared_middle, with_server }

test "a report is saved, and its planes are shown as cited" with scenarios {
  with_server(() => {
    team = new_lab()
    (ann, slide) = (team.curator, team.add_stack([[10, 20, 30]]))
    filed = cite(team.specialist, slide, [100, 100])
    expect ann.get("{team.path}/reports/{filed.text_at("id")}").body == filed.body
    expect ann.get("{team.path}/reports").json_at("items.0") == filed.body

    planes = ann.get("{slide}/planes")
    expect [0, 1, 2].map(i => planes.json_at("items.{i}.cited")) == ["false", "true", "false"]
  })
}

test "a report can only cite its own project's planes" with scenarios {
  with_server(() => {
    (team, other) = (new_lab(), new_lab("bo"))
    (ann, slide) = (team.curator, team.add_stack([[10]]))
    expect is_refused(cite(ann, slide, [0, 100]), 409, "no_such_plane")
    expect cite(ann, slide, []).status() == 400

    theirs = other.add_stack([[10]]).replace(other.path, team.path)
    expect is_refused(cite(ann, theirs, [0]), 409, "no_such_plane")
    expect ann.get("{team.path}/reports").int_at("items.size") == 0
  })
}

test "a curator can still cite a plane once a specialist has used up the reports" with scenarios {
  set_time_limit(2m)
  with_server(() => {
    team = new_lab()
    (ann, bo, slide) = (team.curator, team.specialist, team.add_marked_stack(shared_middle))
    for _ in 0..1_000 { expect cite(bo, slide, [100]).status() == 201 }
    expect is_refused(cite(bo, slide, [100]), 409, "over_quota")

    expect cite(ann, slide, [0]).status() == 201
    expect lab.summary(team.close()) == "1 [0,100]"
    for _ in 0..99 { expect cite(ann, slide, [0]).status() == 201 }
    for member in [ann, bo] {
      expect is_refused(cite(member, slide, [0]), 409, "over_quota")
    }
  })
}

test "the quota goes by all of a project's reports, and by the caller's present role"
    with scenarios {
  set_time_limit(2m)
  with_server(() => {
    team = new_lab()
    (ann, bo, slide) = (team.curator, team.specialist, team.add_stack(shared_middle))
    for _ in 0..1_000 { expect cite(ann, slide, [100]).status() == 201 }
    expect is_refused(cite(bo, slide, [100]), 409, "over_quota")

    seat = "{team.path}/team/{bo.name}"
    expect ann.put(seat, `{"role":"curator"}`).status() == 200
    expect cite(bo, slide, [100]).status() == 201
    expect ann.put(seat, `{"role":"specialist"}`).status() == 200
    expect is_refused(cite(bo, slide, [100]), 409, "over_quota")
  })
}
