import server/scenarios { Reply }
import ./lab {
  add_specimen, add_specimen_at, correct, id_of, mark, mark_at, new_lab, two_grains, with_server,
}

const both_runs = `[{"from":0,"to":100,"peak":100},{"from":300,"to":400,"peak":300}]`

// Each item's specimen and position.
fn listed(page: Reply) -> List<(Text, Int)> {
  List.filled_by(
    page.int_at("items.size"),
    i => (page.text_at("items.{i}.specimen"), page.int_at("items.{i}.feature")),
  )
}

test "a feature with several runs is a doubt, unless it names a depth" with scenarios {
  with_server(() => {
    team = new_lab()
    (ann, slide) = (team.curator, team.add_stack([two_grains]))
    marks = [some(100), some(400), none].map(depth => mark_at(ann, slide, [(0, depth)]))
    expect marks.map(it => (it.int_at("features.0.clear.from"), it.int_at("features.0.clear.to")))
      == [(0, 100), (300, 400), (300, 400)]

    doubts = team.specialist.get("{team.path}/doubts")
    expect listed(doubts) == [(marks[2].text_at("id"), 0)] and doubts.json_at("next") == "null"
    expect doubts.text_at("items.0.slide") == id_of(slide)
    expect doubts.json_at("items.0.runs") == both_runs

    proposal = team.close()
    expect proposal.json_at("slides.0.keep") == "[100,300]"
    expect proposal.int_at("slides.0.features") == 3
      and proposal.int_at("slides.0.never_sharp") == 0
  })
}

test "doubts follow corrections, and are the team's to read at any stage" with scenarios {
  with_server(() => {
    team = new_lab()
    (bo, slide, path) = (team.specialist, team.add_stack([two_grains]), "{team.path}/doubts")
    specimen = add_specimen_at(bo, slide, [(0, 0)])
    expect bo.get(path).body == `{"items":[],"next":null}`
    expect lab.sign_up("cy").get(path).status() == 404

    _ = team.close()
    for (depth, count) in [(none, 1), (some(0), 0), (none, 1)] {
      _ = correct(bo, specimen, 0, depth)
      expect bo.get(path).int_at("items.size") == count
    }

    expect team.approve(4).status() == 200 and team.kept(slide) == [300]
    expect bo.get(path).json_at("items.0.runs") == both_runs
  })
}

test "a feature that's never sharp is a doubt, and a page may end inside a specimen"
    with scenarios {
  with_server(() => {
    team = new_lab()
    (ann, path) = (team.curator, "{team.path}/doubts?limit=1")
    slide = team.add_stack([[60, 70, 10, 95], [10, 60, 80, 55], [10, 10, 10, 10]])
    id = mark_at(ann, slide, [(0, 0), (1, none), (2, none), (2, none)]).text_at("id")

    first = ann.get(path)
    second = ann.get("{path}&from={first.text_at("next")}")
    expect listed(first) == [(id, 2)] and listed(second) == [(id, 3)]
    expect [first, second].all(page => page.json_at("items.0.runs") == "[]")
    expect second.json_at("next") == "null"
  })
}

test "working through the doubts a page at a time misses none" with scenarios {
  with_server(() => {
    team = new_lab()
    (ann, path) = (team.curator, "{team.path}/doubts?limit=2")
    (slide, _, bare) = (team.add_stack([two_grains]), team.add_slide(1), team.add_slide(1))
    specimens = [0, 1].map(_ => add_specimen(ann, slide, [0, 0, 0]))
    ids = specimens.map(specimen => id_of(specimen))
    last = mark(ann, bare, [0]).text_at("id")

    first = ann.get(path)
    expect listed(first) == [(ids[0], 0), (ids[0], 1)]
    for position in [0, 1] { _ = correct(ann, specimens[0], position, 0) }
    second = ann.get("{path}&from={first.text_at("next")}")
    expect listed(second) == [(ids[0], 2), (ids[1], 0)]

    expect ann.delete(specimens[1]).status() == 204
    third = ann.get("{path}&from={second.text_at("next")}")
    expect listed(third) == [(last, 0)] and third.json_at("next") == "null"
  })
}

test "a cursor that isn't from this project's doubts gets the first page" with scenarios {
  with_server(() => {
    team = new_lab()
    (ann, later) = (team.curator, lab.add_project(team.curator, team.specialist))
    for each_team in [team, later] { _ = mark(ann, each_team.add_slide(columns: 1), [0, 0]) }
    foreign = ann.get("{later.path}/doubts?limit=1").text_at("next")

    path = "{team.path}/doubts"
    for cursor in [foreign, "", "z", "..", "z.z.1", "{"z".repeat(20_000)}.z.1"] {
      expect ann.get("{path}?from={cursor}").body == ann.get(path).body
    }

    expect ann.get("{path}?limit={each(0, 201)}").status() == 400
  })
}
