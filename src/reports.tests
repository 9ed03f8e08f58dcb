import server/scenarios
import ./lab { cite, is_refused, new_lab, with_server }

test "a report is saved, and its planes are shown as cited" with scenarios {
  with_server(() => {
    team = new_lab()
    (ann, slide) = (team.curator, team.add_stack([[10, 20, 30]]))
    filed = cite(team.specialist, slide, [100, 100])
    expect ann.get("{team.path}/reports/{filed.text_at("id")}").body == filed.body
    expect ann.get("{team.path}/reports").json_at("items.0") == filed.body

    planes = ann.get("{slide}/planes")
    expect [0, 1, 2].map(i => planes.json_at("items.{i}.cited")) == ["false", "true", "false"]
  })
}

test "a report can only cite its own project's planes" with scenarios {
  with_server(() => {
    (team, other) = (new_lab(), new_lab("bo"))
    (ann, slide) = (team.curator, team.add_stack([[10]]))
    expect is_refused(cite(ann, slide, [0, 100]), 409, "no_such_plane")
    expect cite(ann, slide, []).status() == 400

    theirs = other.add_stack([[10]]).replace(other.path, team.path)
    expect is_refused(cite(ann, theirs, [0]), 409, "no_such_plane")
    expect ann.get("{team.path}/reports").int_at("items.size") == 0
  })
}
