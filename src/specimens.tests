import tasks
import server/scenarios { TestClient, kill, start }
import ./lab {
  add_specimen, is_refused, mark, mark_at, new_lab, picture, put_plane, specimen_address,
  two_grains, with_server,
}

test "a specimen shows where each feature is clear, and its best plane" with scenarios {
  with_server(() => {
    team = new_lab()
    slide = team.add_stack([[10, 60, 90, 70, 20], [0, 10, 40, 55, 80], [10, 20, 30, 20, 10]])
    marked = mark(team.specialist, slide, [0, 1, 2])
    expect marked.json_at("features.0.clear") == `{"from":100,"to":300,"peak":200}`
    expect marked.json_at("features.1.clear") == `{"from":300,"to":400,"peak":400}`
    expect marked.json_at("features.2.clear") == "null"
    expect marked.int_at("best_depth") == 300

    expect team.curator.get("{slide}/specimens").json_at("items.0") == marked.body
    specimen = specimen_address(slide, marked.text_at("id"))
    expect team.curator.get("{specimen}/best").bytes() == picture(300)
  })
}

test "a sequence links to its frames, and says what's sharp in each" with scenarios {
  with_server(() => {
    team = new_lab()
    (ann, slide) = (team.curator, team.add_stack([[60, 90, 70, 20, 0], [0, 10, 40, 55, 80]]))
    path = "{add_specimen(ann, slide, [0, 1])}/sequence"
    expect ann.get(path).int_at("frames.size") == 5
    expect ann.get("{path}?frames=0").status() == 400

    short = ann.get("{path}?frames=2")
    expect short.int_at("frames.size") == 2
    expect short.json_at("frames.0.sharp") == "[0]" and short.json_at("frames.1.sharp") == "[1]"
    expect [0, 1].map(i => ann.get(short.text_at("frames.{i}.image")).bytes())
      == [picture(200), picture(400)]
  })
}

test "a mark may come before its planes, and follows each upload" with scenarios {
  with_server(() => {
    team = new_lab()
    (ann, slide) = (team.curator, team.add_slide(columns: 1))
    specimen = add_specimen(ann, slide, [0])
    expect ann.get(specimen).json_at("best_depth") == "null"
    expect is_refused(ann.get("{specimen}/best"), 404, "no_planes")

    for (depth, score) in [(300, 80), (-100, 60)] { _ = put_plane(ann, slide, depth, [score]) }
    expect ann.get(specimen).json_at("features.0.clear") == `{"from":-100,"to":300,"peak":300}`

    _ = put_plane(ann, slide, 0, [10])
    expect ann.get(specimen).json_at("features.0.clear") == `{"from":300,"to":300,"peak":300}`
  })
}

test "a feature's column and row find its patch in a grid that isn't square" with scenarios {
  with_server(() => {
    team = new_lab()
    (ann, slide) = (team.curator, team.add_slide(columns: 3, rows: 2))
    _ = lab.put_form(ann, "{slide}/planes/1", "[[0,0,0],[0,99,0]]", picture(1))
    _ = lab.put_form(ann, "{slide}/planes/2", "[[99,99,99],[99,0,99]]", picture(2))
    marked =
      ann.post("{slide}/specimens", `{"taxon":"a","features":[{"name":"a","column":1,"row":1}]}`)
    expect marked.int_at("best_depth") == 1
  })
}

test "a specimen needs features that lie in the grid" with scenarios {
  with_server(() => {
    team = new_lab()
    (ann, slide) = (team.curator, team.add_slide(columns: 2))
    below = `{"taxon":"a","features":[{"name":"a","column":0,"row":1}]}`
    expect is_refused(ann.post("{slide}/specimens", below), 400, "outside_grid")
    expect is_refused(mark(ann, slide, [0, 2]), 400, "outside_grid")
    expect mark(ann, slide, [-1]).status() == 400
    expect mark(ann, slide, []).status() == 400
  })
}

test "a mark is withdrawn only by its author or a curator" with scenarios {
  with_server(() => {
    team = new_lab()
    (ann, bo, slide) = (team.curator, team.specialist, team.add_slide(columns: 1))
    paths = [ann, bo, bo].map(author => add_specimen(author, slide, [0]))
    expect is_refused(bo.delete(paths[0]), 403, "not_yours")
    expect bo.delete(paths[1]).status() == 204 and ann.delete(paths[2]).status() == 204
    expect paths.map(path => ann.get(path).status()) == [200, 404, 404]
  })
}

// Each frame's depth and its `sharp` list, as in "0 [0], 200 [1]".
fn frames_of(client: TestClient, specimen: Str, query: Str = "") -> Text {
  reply = client.get("{specimen}/sequence{query}")
  frames = List.filled_by(
    reply.int_at("frames.size"),
    i => "{reply.int_at("frames.{i}.depth")} {reply.json_at("frames.{i}.sharp")}",
  )
  frames.join(", ")
}

fn expect_best(client: TestClient, specimen: Str, depth: Int) {
  expect client.get(specimen).int_at("best_depth") == depth
  expect client.get("{specimen}/best").bytes() == picture(depth)
}

test "once its peak is removed, a specimen isn't shown by another grain's plane" with scenarios {
  with_server(() => {
    team = new_lab()
    ann = team.curator
    slide = team.add_stack([[90, 60, 10, 70], [0, 90, 0, 0], [0, 0, 90, 0], [0, 0, 0, 90]])
    specimens = [0, 1, 2, 3].map(column => add_specimen(team.specialist, slide, [column]))
    expect team.close().json_at("slides.0.keep") == "[100,200,300]"
    expect team.approve(1).status() == 200
    if each(false, true) {
      kill()
      start([])
    }

    expect ann.get(specimens[0]).json_at("features.0.clear") == `{"from":0,"to":100,"peak":0}`
    expect_best(ann, specimens[0], 100)
    expect frames_of(ann, specimens[0]) == "100 [0]"
  })
}

test "removing the blur between two sharp runs doesn't join them" with scenarios {
  with_server(() => {
    team = new_lab()
    slide = team.add_stack([[90, 10, 60], [90, 0, 0], [0, 0, 90]])
    specimens = [0, 1, 2].map(column => add_specimen(team.specialist, slide, [column]))
    expect team.close().json_at("slides.0.keep") == "[0,200]"
    expect team.approve(1).status() == 200
    expect frames_of(team.curator, specimens[0]) == "0 [0]"
  })
}

test "a frame doesn't list a feature for another grain in its patch" with scenarios {
  with_server(() => {
    team = new_lab()
    (ann, slide) = (team.curator, team.add_stack([[90, 10, 55, 10], [10, 10, 60, 95]]))
    specimen = add_specimen(team.specialist, slide, [0, 1])
    expect_best(ann, specimen, 200)
    expect frames_of(ann, specimen) == "0 [0], 200 [1], 300 [1]"
    expect frames_of(ann, specimen, "?frames=1") == "0 [0], 200 [1]"
  })
}

test "another grain doesn't count as a feature that the best plane shows" with scenarios {
  with_server(() => {
    team = new_lab()
    (ann, slide) = (team.curator, team.add_stack([[90, 10, 55, 10], [10, 10, 60, 120]]))
    specimen = add_specimen(team.specialist, slide, [0, 1])
    expect_best(ann, specimen, 300)
    expect frames_of(ann, specimen, "?frames=1") == "0 [0], 300 [1]"
  })
}

test "a specimen that's sharp nowhere is served by its first highest score" with scenarios {
  with_server(() => {
    team = new_lab()
    specimen = add_specimen(team.specialist, team.add_stack([[10, 40, 40]]), [0])
    expect team.curator.get(specimen).json_at("features.0.clear") == "null"
    expect_best(team.curator, specimen, 100)
    expect frames_of(team.curator, specimen) == "100 []"
  })
}

test "a specimen's best plane can be fetched while an approval removes it" with scenarios {
  set_time_limit(2m)
  with_server(() => {
    team = new_lab()
    slide = team.add_stack([[90, 60], [10, 90]])
    specimens = [0, 1].map(column => add_specimen(team.specialist, slide, [column]))
    _ = team.close()
    (_, replies) = simulate(
      only: [],
      () => tasks.all(
        () => team.approve(1),
        () => tasks.map_index(8, _ => team.specialist.get("{specimens[0]}/best")),
      ),
    )

    for best in replies {
      expect best.status() == 200
      expect best.bytes() == picture(0) or best.bytes() == picture(100)
    }
  })
}

test "a feature that names a depth is served and kept by that run, and not the sharper one"
    with scenarios {
  with_server(() => {
    team = new_lab()
    (ann, slide) = (team.curator, team.add_stack([two_grains]))
    marked = mark_at(ann, slide, [(0, 0)])
    specimen = specimen_address(slide, marked.text_at("id"))
    expect marked.int_at("features.0.depth") == 0
    expect marked.json_at("features.0.clear") == `{"from":0,"to":100,"peak":100}`
    expect_best(ann, specimen, 100)
    expect frames_of(ann, specimen) == "0 [0], 100 [0]"

    expect team.close().json_at("slides.0.keep") == "[100]"
    expect team.approve(1).status() == 200
    kill()
    start([])
    expect ann.get(specimen).body == marked.body
    expect frames_of(ann, specimen) == "100 [0]"
  })
}

test "each feature of a specimen goes by its own depth, or by none" with scenarios {
  with_server(() => {
    team = new_lab()
    ann = team.curator
    slide = team.add_stack([[60, 70, 10, 95], [10, 60, 80, 55], [10, 10, 10, 10]])
    marked = mark_at(ann, slide, [(0, 0), (1, none), (2, none), (2, none)])
    specimen = specimen_address(slide, marked.text_at("id"))
    expect [0, 1].map(i => marked.json_at("features.{i}.depth")) == ["0", "null"]
    expect_best(ann, specimen, 100)
    expect frames_of(ann, specimen) == "0 [0], 100 [0,1], 200 [1], 300 [1]"

    proposal = team.close()
    expect proposal.json_at("slides.0.keep") == "[100]"
    expect proposal.int_at("slides.0.never_sharp") == 2
  })
}

// Marks one feature, whose depth is this JSON.
fn mark_with_depth(client: TestClient, slide: Str, depth: Str) -> scenarios.Reply {
  body = `{"taxon":"a","features":[{"name":"a","column":0,"row":0,"depth":DEPTH}]}`
  client.post("{slide}/specimens", body.replace("DEPTH", depth))
}

test "a feature's depth has to be null, or a plane in which it's sharp" with scenarios {
  with_server(() => {
    team = new_lab()
    (ann, slide) = (team.curator, team.add_stack([two_grains]))
    _ = team.close()
    for depth in ["0.5", `"0"`, "true", "[0]", "99999999999999999999"] {
      expect mark_with_depth(ann, slide, depth).status() == 400
    }

    for depth in ["50", "2000000000", "-9223372036854775808"] {
      expect is_refused(mark_with_depth(ann, slide, depth), 409, "no_such_plane")
    }

    expect is_refused(mark_with_depth(ann, slide, "200"), 409, "not_sharp")
    expect is_refused(mark_at(ann, slide, [(0, 200), (0, 0)]), 409, "not_sharp")
    expect is_refused(mark_at(ann, slide, [(0, 200), (0, 50)]), 409, "no_such_plane")
    expect is_refused(mark_at(ann, slide, [(0, 50), (1, 0)]), 400, "outside_grid")
    expect ann.get("{slide}/specimens").int_at("items.size") == 0
    expect team.proposal().int_at("number") == 1

    unnamed = mark_with_depth(ann, slide, "null")
    expect unnamed.json_at("features.0.depth") == "null"
    expect unnamed.json_at("features.0.clear") == `{"from":300,"to":400,"peak":300}`

    expect team.approve(2).status() == 200
    expect is_refused(mark_with_depth(ann, slide, "50"), 409, "project_archived")
  })
}

test "a correction changes one feature's depth, and leaves the mark its author's" with scenarios {
  with_server(() => {
    team = new_lab()
    (bo, slide) = (team.specialist, team.add_stack([two_grains]))
    marked = mark_at(bo, slide, [(0, 400), (0, none), (0, none)])
    specimen = specimen_address(slide, marked.text_at("id"))

    corrected = lab.correct(team.curator, specimen, 1, 0)
    expect corrected.status() == 200 and corrected.body == bo.get(specimen).body
    expect corrected.int_at("features.1.depth") == 0
    expect corrected.json_at("features.1.clear") == `{"from":0,"to":100,"peak":100}`
    for field in ["id", "taxon", "features.0", "features.2"] {
      expect corrected.json_at(field) == marked.json_at(field)
    }

    expect lab.correct(bo, specimen, 1, none).body == marked.body
  })
}

test "a correction gets the first refusal that applies" with scenarios {
  with_server(() => {
    team = new_lab()
    (ann, bo, slide) = (team.curator, team.specialist, team.add_stack([two_grains]))
    (outsider, marked) = (lab.sign_up("cy"), mark(ann, slide, [0]))
    specimen = specimen_address(slide, marked.text_at("id"))
    for client in [ann, bo, outsider] {
      for body in ["", `{}`, `{"depth":0.5}`, `{"depth":"0"}`] {
        expect client.put("{specimen}/features/1", body).status() == 400
      }
    }

    expect lab.correct(bo, specimen_address(slide, "a"), 0, 50).status() == 404
    for position in [-1, 1, 16] {
      expect lab.correct(ann, specimen, position, 50).status() == 404
    }

    for depth in [50, 2_000_000_000] {
      expect is_refused(lab.correct(ann, specimen, 0, depth), 409, "no_such_plane")
    }

    expect is_refused(lab.correct(ann, specimen, 0, 200), 409, "not_sharp")

    _ = team.close()
    expect team.approve(1).status() == 200
    for position in [-1, 0, 1] {
      expect lab.correct(outsider, specimen, position, 50).status() == 404
      expect is_refused(lab.correct(bo, specimen, position, 50), 403, "not_yours")
      expect is_refused(lab.correct(ann, specimen, position, 50), 409, "project_archived")
    }

    expect ann.get(specimen).body == marked.body
  })
}

test "corrections of one specimen that are made at once are all kept" with scenarios {
  set_time_limit(2m)
  with_server(() => {
    team = new_lab()
    specimen = add_specimen(team.specialist, team.add_stack([two_grains]), [0, 0])
    _ = simulate(
      only: [],
      () => tasks.all(
        () => lab.correct(team.specialist, specimen, 0, 100).status(),
        () => lab.correct(team.curator, specimen, 1, 400).status(),
      ),
    )

    shown = team.curator.get(specimen)
    expect [0, 1].map(i => shown.int_at("features.{i}.depth")) == [100, 400]
  })
}
