import server/scenarios
import ./lab { cite, is_refused, mark, new_lab, put_plane, with_server }

// The first two patches are both sharp at 100, the third only at 300, and the last nowhere.
const curves: List<List<Int>> = [[90, 60, 10, 0], [10, 60, 90, 0], [0, 0, 10, 80], [0, 0, 0, 0]]

test "closing proposes the fewest planes for each slide, and removes nothing" with scenarios {
  with_server(() => {
    team = new_lab()
    (ann, slide, _) = (team.curator, team.add_stack(curves), team.add_stack([[90, 90]]))
    for columns in [[0, 3], [1, 3]] { _ = mark(team.specialist, slide, copy columns) }
    expect is_refused(ann.get("{team.path}/proposal"), 404, "project_open")
    expect is_refused(team.specialist.post("{team.path}/close", ""), 403, "not_curator")

    proposal = team.close()
    expect proposal.int_at("number") == 1
    expect proposal.int_at("keeps") == 1 and proposal.int_at("removes") == 5
    expect proposal.json_at("slides.0.keep") == "[100]"
    expect proposal.json_at("slides.0.remove") == "[0,200,300]"
    expect proposal.int_at("slides.0.features") == 4
      and proposal.int_at("slides.0.never_sharp") == 2
    expect proposal.json_at("slides.1.keep") == "[]" and proposal.int_at("slides.1.features") == 0

    expect team.proposal().body == proposal.body
    expect ann.get("{slide}/planes").int_at("items.size") == 4
  })
}

test "a mark, a withdrawal and a report each recalculate the proposal" with scenarios {
  with_server(() => {
    team = new_lab()
    (bo, slide) = (team.specialist, team.add_stack(curves))
    _ = mark(bo, slide, [0])
    expect summary(team.close()) == "1 [0]"

    id = mark(bo, slide, [1, 2]).text_at("id")
    expect summary(team.proposal()) == "2 [100,300]"
    _ = cite(bo, slide, [200])
    expect summary(team.proposal()) == "3 [0,200,300]"
    _ = bo.delete("{slide}/specimens/{id}")
    expect summary(team.proposal()) == "4 [0,200]"
  })
}

fn summary(proposal: scenarios.Reply) -> Text {
  "{proposal.int_at("number")} {proposal.json_at("slides.0.keep")}"
}

test "a closed project takes no more planes or slides until it's reopened" with scenarios {
  with_server(() => {
    team = new_lab()
    (ann, slide) = (team.curator, team.add_stack([[60]]))
    _ = mark(ann, slide, [0])
    expect is_refused(ann.post("{team.path}/reopen", ""), 409, "project_open")
    expect summary(team.close()) == "1 [0]"

    new_slide = `{"name":"a","columns":1,"rows":1,"threshold":1}`
    expect is_refused(ann.post("{team.path}/slides", new_slide), 409, "project_closed")
    expect is_refused(put_plane(ann, slide, 100, [90]), 409, "project_closed")
    expect is_refused(team.close(), 409, "project_closed")

    expect is_refused(team.specialist.post("{team.path}/reopen", ""), 403, "not_curator")
    expect ann.post("{team.path}/reopen", "").status() == 204
    expect ann.get(team.path).text_at("stage") == "open"
    expect put_plane(ann, slide, 100, [90]).status() == 201
    expect summary(team.close()) == "2 [100]"
  })
}
