import runtime
import tasks
import server/scenarios { becomes_true, count_files_containing }
import ./lab {
  add_specimen, cite, correct, is_refused, mark, new_lab, picture, put_plane, summary, two_grains,
  with_server,
}

// The first two patches are both sharp at 100, the third only at 300, and the last nowhere.
const curves: List<List<Int>> = [[90, 60, 10, 0], [10, 60, 90, 0], [0, 0, 10, 80], [0, 0, 0, 0]]

test "closing proposes the fewest planes for each slide, and removes nothing" with scenarios {
  with_server(() => {
    team = new_lab()
    (ann, slide, _) = (team.curator, team.add_stack(curves), team.add_stack([[90, 90]]))
    for columns in [[0, 3], [1, 3]] { _ = mark(team.specialist, slide, copy columns) }
    expect is_refused(ann.get("{team.path}/proposal"), 404, "project_open")
    expect is_refused(team.specialist.post("{team.path}/close", ""), 403, "not_curator")

    proposal = team.close()
    expect proposal.int_at("number") == 1
    expect proposal.int_at("keeps") == 1 and proposal.int_at("removes") == 5
    expect proposal.json_at("slides.0.keep") == "[100]"
    expect proposal.json_at("slides.0.remove") == "[0,200,300]"
    expect proposal.int_at("slides.0.features") == 4
      and proposal.int_at("slides.0.never_sharp") == 2
    expect proposal.json_at("slides.1.keep") == "[]" and proposal.int_at("slides.1.features") == 0

    expect team.proposal().body == proposal.body
    expect ann.get("{slide}/planes").int_at("items.size") == 4
  })
}

test "a mark, a withdrawal and a report each recalculate the proposal" with scenarios {
  with_server(() => {
    team = new_lab()
    (bo, slide) = (team.specialist, team.add_stack(curves))
    _ = mark(bo, slide, [0])
    expect summary(team.close()) == "1 [0]"

    specimen = add_specimen(bo, slide, [1, 2])
    expect summary(team.proposal()) == "2 [100,300]"
    _ = cite(bo, slide, [200])
    expect summary(team.proposal()) == "3 [0,200,300]"
    _ = bo.delete(specimen)
    expect summary(team.proposal()) == "4 [0,200]"
  })
}

test "a report recalculates every slide that it cites" with scenarios {
  with_server(() => {
    team = new_lab()
    slides = [0, 1, 2].map(_ => team.add_stack([[60, 90, 10]]))
    for slide in slides { _ = mark(team.specialist, slide, [0]) }
    _ = team.close()

    cited = [(slides[2], 200), (slides[0], 0), (slides[2], 0)]
    expect lab.report(team.specialist, team.path, cited).status() == 201
    proposal = team.proposal()
    expect proposal.int_at("number") == 2
    expect [0, 1, 2].map(i => proposal.json_at("slides.{i}.keep")) == ["[0]", "[100]", "[0,200]"]
  })
}

test "a closed project takes no more planes or slides until it's reopened" with scenarios {
  with_server(() => {
    team = new_lab()
    (ann, slide) = (team.curator, team.add_stack([[60]]))
    _ = mark(ann, slide, [0])
    expect is_refused(ann.post("{team.path}/reopen", ""), 409, "project_open")
    expect summary(team.close()) == "1 [0]"

    new_slide = `{"name":"a","columns":1,"rows":1,"threshold":1}`
    expect is_refused(ann.post("{team.path}/slides", new_slide), 409, "project_closed")
    expect is_refused(put_plane(ann, slide, 100, [90]), 409, "project_closed")
    expect is_refused(team.close(), 409, "project_closed")

    expect is_refused(team.specialist.post("{team.path}/reopen", ""), 403, "not_curator")
    expect ann.post("{team.path}/reopen", "").status() == 204
    expect ann.get(team.path).text_at("stage") == "open"
    expect put_plane(ann, slide, 100, [90]).status() == 201
    expect summary(team.close()) == "2 [100]"
  })
}

test "approval removes the rest from the disk, and specimens are served from what's kept"
    with scenarios {
  with_server(() => {
    team = new_lab()
    (ann, slide) = (team.curator, team.add_stack(curves))
    specimen = add_specimen(ann, slide, [0])
    _ = mark(ann, slide, [1])
    _ = cite(ann, slide, [300])
    expect ann.get(specimen).int_at("best_depth") == 0
    expect is_refused(team.approve(0), 409, "project_open")

    _ = team.close()
    expect is_refused(
      team.specialist.post("{team.path}/approve", `{"proposal":1}`),
      403,
      "not_curator",
    )
    expect count_files_containing("plane 200") == 1
    expect team.approve(1).text_at("stage") == "archived"
    expect team.kept(slide) == [100, 300]
    expect is_refused(ann.get("{slide}/planes/200/image"), 410, "removed")
    expect becomes_true(1m, () => count_files_containing("plane 200") == 0)

    expect ann.get(specimen).int_at("best_depth") == 100
    expect ann.get(specimen).json_at("features.0.clear") == `{"from":0,"to":100,"peak":0}`
    expect ann.get("{specimen}/best").bytes() == picture(100)
    expect ann.get("{specimen}/sequence").int_at("frames.size") == 1
  })
}

test "approval removes the listed images of every slide, and none of another project"
    with scenarios {
  with_server(() => {
    (team, other) = (new_lab(), new_lab("bo"))
    slides = [0, 1, 2].map(_ => team.add_stack(curves))
    theirs = other.add_stack([[90, 10]])
    for column in [0, 2] { _ = mark(team.specialist, slides[column], [column]) }
    for closing in [team, other] { _ = closing.close() }

    expect team.approve(1).int_at("removes") == 10
    expect slides.map(slide => team.kept(slide)) == [[0], [], [300]]
    expect other.kept(theirs) == [0, 100]
    expect becomes_true(1m, () => count_files_containing("plane 200") == 0)
  })
}

test "a proposal that a mark has overtaken can't be approved" with scenarios {
  with_server(() => {
    team = new_lab()
    slide = team.add_stack(curves)
    _ = team.close()
    _ = mark(team.specialist, slide, [2])
    for number in [1, 3] {
      expect is_refused(team.approve(number), 409, "stale_proposal")
    }

    expect team.kept(slide) == [0, 100, 200, 300]
    expect team.approve(2).status() == 200 and team.kept(slide) == [300]
  })
}

test "an archived project takes only reports, on the planes that it kept" with scenarios {
  with_server(() => {
    team = new_lab()
    (ann, slide) = (team.curator, team.add_stack([[90, 10]]))
    specimen = add_specimen(ann, slide, [0])
    _ = team.close()
    approved = team.approve(1)

    replies = [
      mark(ann, slide, [0]),
      ann.delete(specimen),
      put_plane(ann, slide, 100, [10]),
      ann.post("{team.path}/reopen", ""),
      team.close(),
      team.approve(1),
    ]
    expect replies.all(reply => is_refused(reply, 409, "project_archived"))
    expect is_refused(cite(ann, slide, [100]), 409, "no_such_plane")
    expect cite(ann, slide, [0]).status() == 201
    expect team.proposal().body == approved.body
  })
}

test "a mark or a report that races an approval either stops it or is refused" with scenarios {
  set_time_limit(2m)
  with_server(() => {
    team = new_lab()
    slide = team.add_stack([[90, 10]])
    _ = team.close()
    statuses = simulate(
      only: [],
      () => tasks.all(
        () => mark(team.specialist, slide, [0]).status(),
        () => team.approve(1).status(),
        () => cite(team.specialist, slide, [100]).status(),
      ),
    )

    expect (statuses, team.kept(slide).size) is ((201, 409, 201), 2) | ((409, 200, 409), 0)
  })
}

test "whatever fails, an approval removes all that was proposed or nothing" with scenarios {
  set_time_limit(5m)
  with_server(() => {
    team = new_lab()
    slide = team.add_stack([[10, 90, 10]])
    _ = mark(team.specialist, slide, [0])
    _ = team.close()
    reply = simulate(() => team.approve(1))

    is_archived = team.proposal().text_at("stage") == "archived"
    expect is_archived or reply.end is not :status(200)
    expect team.kept(slide) == if is_archived { [100] } else { [0, 100, 200] }
    for depth in team.kept(slide) {
      expect team.curator.get("{slide}/planes/{depth}/image").bytes() == picture(depth)
    }
  })
}

test "whatever fails, an acknowledged mark or report is kept, and the proposal knows of it"
    with scenarios {
  set_time_limit(5m)
  with_server(() => {
    team = new_lab()
    (bo, slide) = (team.specialist, team.add_stack([[10, 90]]))
    _ = team.close()
    is_mark = each(true, false)
    reply = simulate(() => if is_mark { mark(bo, slide, [0]) } else { cite(bo, slide, [100]) })

    list = if is_mark { "{slide}/specimens" } else { "{team.path}/reports" }
    saved = bo.get(list).int_at("items.size")
    expect saved == 1 or (saved == 0 and reply.end is not :status(201))
    expect summary(team.proposal()) == if saved == 1 { "2 [100]" } else { "1 []" }
  })
}

test "closing again and again doesn't fill the store with copies of the proposal" with scenarios {
  with_server(() => {
    team = new_lab()
    team.add_long_named_slides()
    proposal = team.close().body
    for round in 0..5 {
      _ = team.reopen()
      curator = team.curator.with_header("idempotency-key", "close-{round}")
      expect curator.post("{team.path}/close", "").status() == 200
    }

    expect 0 < lab.bytes_held_for_repeats() < proposal.size
  })
}

test "a close or an approval that's retried under its key is done once, and gets the proposal"
    with scenarios {
  with_server(() => {
    team = new_lab()
    _ = team.add_stack([[90, 10]])
    for (action, body) in [("close", ""), ("approve", `{"proposal":1}`)] {
      curator = team.curator.with_header("idempotency-key", action)
      replies = [0, 1].map(_ => curator.post("{team.path}/{action}", body))
      expect replies.all(reply => reply.status() == 200 and reply.body == team.proposal().body)
      expect team.proposal().int_at("number") == 1
    }
  })
}

test "a retried close shows the proposal as it is now, and only to the team" with scenarios {
  with_server(() => {
    team = new_lab()
    slide = team.add_stack([[90, 10]])
    expect team.curator.put("{team.path}/team/ann2", `{"role":"curator"}`).status() == 200
    close = team.specialist.with_header("idempotency-key", "k")
      .new_request("POST", "{team.path}/close", "")
    expect summary(close.send()) == "1 []"

    _ = mark(team.curator, slide, [0])
    expect summary(close.send()) == "2 [0]"
    _ = team.reopen()
    expect is_refused(close.send(), 404, "project_open")

    _ = team.close()
    _ = team.curator.delete("{team.path}/team/ann2")
    expect is_refused(close.send(), 404, "not_found")
  })
}

test "an open project can be closed on a full disk" with scenarios {
  with_server(() => {
    team = new_lab()
    slide = team.add_stack([[90, 10]])
    lab.fill_disk()
    expect put_plane(team.specialist, slide, 200, [10]).status() == 507
    expect team.close().status() == 200
  })
}

test "on a full disk, a curator can get the room back from any stage, and work then goes on"
    with scenarios {
  with_server(() => {
    team = new_lab()
    slide = team.add_stack([[90, 10]])
    spare = concat([picture(200), "x".repeat(2_000_000)])
    expect lab.put_form(team.specialist, "{slide}/planes/200", "[[10]]", spare).status() == 201
    _ = mark(team.specialist, slide, [0])
    later = lab.add_project(team.curator, team.specialist).add_slide(columns: 1)

    // The disk may fill before any of these steps.
    steps = ["close", "reopen", "close", "approve"]
    (fills_before, has_keys) = (each(0..4), each(false, true))
    for i, step in steps {
      if i == fills_before {
        lab.fill_disk()
        expect mark(team.specialist, later, [0]).status() == 507
      }

      var curator = copy team.curator
      if has_keys { curator = curator.with_header("idempotency-key", "k{i}") }
      reply =
        curator.post("{team.path}/{step}", if step == "approve" { `{"proposal":2}` } else { "" })
      expect (step, reply.status()) == (step, if step == "reopen" { 204 } else { 200 })
    }

    expect team.kept(slide) == [0]
    expect becomes_true(1m, () => count_files_containing("plane 200") == 0)
    expect becomes_true(1m, () => mark(team.specialist, later, [0]).status() == 201)
  })
}

test "a proposal that a correction has overtaken can't be approved" with scenarios {
  with_server(() => {
    team = new_lab()
    (ann, bo, slide) = (team.curator, team.specialist, team.add_stack([two_grains]))
    (other, outsider) = (lab.sign_up("cy"), lab.sign_up("di"))
    expect ann.put("{team.path}/team/cy", `{"role":"specialist"}`).status() == 200
    specimen = add_specimen(bo, slide, [0])
    expect summary(team.close()) == "1 [300]"

    expect correct(other, specimen, 0, 0).status() == 403
    expect correct(outsider, specimen, 0, 0).status() == 404
    expect correct(bo, specimen, 1, 0).status() == 404
    expect bo.put("{specimen}/features/0", `{}`).status() == 400
    expect is_refused(correct(bo, specimen, 0, 200), 409, "not_sharp")
    expect summary(team.proposal()) == "1 [300]"

    corrected = correct(bo, specimen, 0, 0)
    expect corrected.status() == 200 and corrected.text_at("id") == lab.id_of(specimen)
    expect summary(team.proposal()) == "2 [100]"
    expect is_refused(team.approve(1), 409, "stale_proposal")

    expect correct(ann, specimen, 0, none).status() == 200
    expect summary(team.proposal()) == "3 [300]"
    expect team.approve(3).status() == 200
    expect is_refused(correct(bo, specimen, 0, 0), 409, "project_archived")
  })
}

test "a correction to the same depth makes a new proposal, unless it's a retry under its key"
    with scenarios {
  with_server(() => {
    team = new_lab()
    (bo, slide) = (team.specialist, team.add_stack([two_grains]))
    specimen = add_specimen(bo, slide, List.filled(16, 0))
    _ = team.close()
    keyed = bo.with_header("idempotency-key", "k")
    first = correct(keyed, specimen, 0, none)
    expect correct(keyed, specimen, 0, none).body == first.body
    expect summary(team.proposal()) == "2 [300]"
    expect lab.bytes_held_for_repeats() < first.body.size

    later = correct(bo, specimen, 0, 0)
    expect correct(keyed, specimen, 0, none).body == later.body
    expect summary(team.proposal()) == "3 [100,300]"
    _ = bo.delete(specimen)
    expect correct(keyed, specimen, 0, none).status() == 404
  })
}

test "a correction that races an approval either stops it or is refused" with scenarios {
  set_time_limit(2m)
  with_server(() => {
    team = new_lab()
    (bo, slide) = (team.specialist, team.add_stack([two_grains]))
    specimen = add_specimen(bo, slide, [0])
    _ = team.close()
    statuses = simulate(
      only: [],
      () => tasks.all(() => correct(bo, specimen, 0, 0).status(), () => team.approve(1).status()),
    )

    expect (statuses, team.kept(slide).size) is ((200, 409), 5) | ((409, 200), 1)
  })
}

test "whatever fails, an acknowledged correction is kept, and the proposal knows of it"
    with scenarios {
  set_time_limit(5m)
  with_server(() => {
    team = new_lab()
    (bo, slide) = (team.specialist, team.add_stack([[60, 10, 90]]))
    specimen = add_specimen(bo, slide, [0])
    _ = team.close()
    reply = simulate(() => correct(bo, specimen, 0, 0))

    is_saved = bo.get(specimen).json_at("features.0.depth") == "0"
    expect is_saved or reply.end is not :status(200)
    expect summary(team.proposal()) == if is_saved { "2 [0]" } else { "1 [200]" }
  })
}

test "on a full disk, a correction is refused and changes nothing" with scenarios {
  with_server(() => {
    team = new_lab()
    (bo, slide) = (team.specialist, team.add_stack([two_grains]))
    specimen = add_specimen(bo, slide, [0])
    _ = team.close()
    lab.fill_disk()
    expect correct(bo, specimen, 0, 0).status() == 507
    expect bo.get(specimen).json_at("features.0.depth") == "null"
    expect summary(team.proposal()) == "1 [300]"
  })
}

test "of equally few planes, a proposal doesn't keep a soft one in place of a fossil's best"
    with scenarios {
  with_server(() => {
    team = new_lab()
    stack: List<List<Int>> = [[99, 50, 10], [10, 50, 99], [10, 10, 99]]
    slide =
      team.add_stack(if each(false, true) { stack.map(curve => curve.reversed()) } else { stack })
    specimens = [0, 1, 2].map(column => add_specimen(team.curator, slide, [column]))
    expect summary(team.close()) == "1 [0,200]"

    expect team.approve(1).status() == 200
    for column, specimen in specimens {
      best = team.curator.get(specimen).int_at("best_depth")
      expect team.curator.get("{slide}/planes/{best}/scores").int_at("scores.0.{column}") == 99
    }
  })
}

test "a feature that a cited plane shows still has a say in which others are kept" with scenarios {
  with_server(() => {
    team = new_lab()
    slide = team.add_marked_stack([[50, 90, 10], [10, 70, 80]])
    _ = cite(team.curator, slide, [0])
    expect summary(team.close()) == "1 [0,100]"
  })
}

test "while memory is too full for a mark, an approval is refused after its other refusals"
    with scenarios {
  with_server(() => {
    team = new_lab()
    (ann, outsider, slide) = (team.curator, lab.sign_up("cy"), team.add_stack([[55, 10, 95]]))
    specimen = add_specimen(ann, slide, [0])
    _ = team.close()

    runtime.simulate_memory_shortage(true)
    expect is_refused(lab.mark_at(ann, slide, [(0, 0)]), 507, "memory")
    expect is_refused(team.approve(1), 507, "memory")
    expect is_refused(team.approve(2), 409, "stale_proposal")
    expect team.specialist.post("{team.path}/approve", `{"proposal":1}`).status() == 403
    expect outsider.post("{team.path}/approve", `{"proposal":1}`).status() == 404
    expect [0, 100, 200].all(depth => team.can_see(slide, depth))

    runtime.simulate_memory_shortage(false)
    expect correct(ann, specimen, 0, 0).status() == 200 and summary(team.proposal()) == "2 [0]"
    approval = ann.with_header("idempotency-key", "k")
      .new_request("POST", "{team.path}/approve", `{"proposal":2}`)
    expect approval.send().status() == 200

    runtime.simulate_memory_shortage(true)
    expect approval.send().status() == 200
  })
}

test "a feature counts toward the total each time that it's marked" with scenarios {
  with_server(() => {
    team = new_lab()
    slide = team.add_marked_stack([[90, 60], [60, 80]])
    expect summary(team.close()) == "1 [0]"  // Its total is 150, against 140.
    _ = mark(team.curator, slide, [1])
    expect summary(team.proposal()) == "2 [100]"  // Its total is 220, against 210.
  })
}
