import tasks
import server/scenarios { kill, start }
import ./lab {
  add_specimen, add_specimen_at, cite, is_refused, mark, mark_at, new_lab, picture, put_threshold,
  shared_middle, summary, two_grains, with_server,
}

test "a slide is saved with its grid and its threshold" with scenarios {
  with_server(() => {
    team = new_lab()
    shown = team.curator.get(team.add_slide(columns: 3))
    expect shown.int_at("columns") == 3 and shown.int_at("rows") == 1
    expect shown.int_at("threshold") == 50
    expect team.curator.get("{team.path}/slides").json_at("items.0") == shown.body
    expect team.curator.get("{team.path}/slides/unknown").status() == 404
  })
}

test "a grid or a threshold that's out of range is refused" with scenarios {
  with_server(() => {
    team = new_lab()
    for (columns, threshold) in [(0, 50), (101, 50), (1, -1), (1, 65_536)] {
      body = json.object()
        .put("name", "a")
        .put("columns", columns)
        .put("rows", 1)
        .put("threshold", threshold)
      expect team.curator.post("{team.path}/slides", body.finish()).status() == 400
    }
  })
}

test "a higher threshold is saved, and intervals, best planes and sequences go by it"
    with scenarios {
  with_server(() => {
    team = new_lab()
    (ann, slide) = (team.curator, team.add_stack(shared_middle))
    specimen = add_specimen(team.specialist, slide, [0, 1])
    expect ann.get(specimen).int_at("best_depth") == 100

    before = ann.get(slide)
    changed = put_threshold(ann, slide, 70)
    expect changed.status() == 200 and changed.int_at("threshold") == 70
    for field in ["id", "name", "columns", "rows"] {
      expect changed.json_at(field) == before.json_at(field)
    }

    kill()
    start([])
    expect ann.get(slide).body == changed.body

    shown = ann.get(specimen)
    expect shown.json_at("features.0.clear") == `{"from":0,"to":0,"peak":0}`
    expect shown.json_at("features.1.clear") == `{"from":200,"to":200,"peak":200}`
    expect shown.int_at("best_depth") == 0 and ann.get("{specimen}/best").bytes() == picture(0)

    sequence = ann.get("{specimen}/sequence")
    expect sequence.int_at("frames.size") == 2
    expect [0, 1].map(i => sequence.int_at("frames.{i}.depth")) == [0, 200]
    expect summary(team.close()) == "1 [0,200]"
  })
}

test "each threshold makes a new proposal, until one is approved" with scenarios {
  with_server(() => {
    team = new_lab()
    (ann, slide) = (team.curator, team.add_marked_stack(shared_middle))
    expect summary(team.close()) == "1 [100]"

    expect put_threshold(ann, slide, 70).status() == 200
    expect summary(team.proposal()) == "2 [0,200]"
    expect is_refused(team.approve(1), 409, "stale_proposal")
    expect put_threshold(ann, slide, 70).status() == 200
    expect summary(team.proposal()) == "3 [0,200]"
    expect put_threshold(ann, slide, 60).status() == 200
    expect summary(team.proposal()) == "4 [100]"

    expect team.approve(4).status() == 200
    expect is_refused(put_threshold(ann, slide, 50), 409, "project_archived")
    expect ann.get(slide).int_at("threshold") == 60
  })
}

test "a lower threshold gives a faint feature a clear interval and a plane" with scenarios {
  with_server(() => {
    team = new_lab()
    (ann, slide) = (team.curator, team.add_stack([[20, 45, 30]]))
    specimen = add_specimen(team.specialist, slide, [0])
    expect ann.get("{team.path}/doubts").json_at("items.0.runs") == "[]"
    first = team.close()
    expect summary(first) == "1 []" and first.int_at("slides.0.never_sharp") == 1

    expect put_threshold(ann, slide, 40).status() == 200
    expect ann.get(specimen).json_at("features.0.clear") == `{"from":100,"to":100,"peak":100}`
    expect ann.get("{team.path}/doubts").json_at("items") == "[]"
    second = team.proposal()
    expect summary(second) == "2 [100]" and second.int_at("slides.0.never_sharp") == 0
  })
}

test "a threshold joins and splits runs, and later marks go by it" with scenarios {
  with_server(() => {
    team = new_lab()
    (ann, slide) = (team.curator, team.add_stack([two_grains]))
    named = add_specimen_at(team.specialist, slide, [(0, 100)])
    unnamed = add_specimen(team.specialist, slide, [0])

    expect put_threshold(ann, slide, 10).status() == 200
    for specimen in [named, unnamed] {
      expect ann.get(specimen).json_at("features.0.clear") == `{"from":0,"to":400,"peak":300}`
    }

    expect ann.get("{team.path}/doubts").json_at("items") == "[]"

    expect put_threshold(ann, slide, 60).status() == 200
    (upper, lower) = (`{"from":100,"to":100,"peak":100}`, `{"from":300,"to":300,"peak":300}`)
    expect ann.get(named).json_at("features.0.clear") == upper
    expect ann.get(named).int_at("features.0.depth") == 100
    expect ann.get(unnamed).json_at("features.0.clear") == lower

    doubts = ann.get("{team.path}/doubts")
    expect doubts.int_at("items.size") == 1
    expect doubts.text_at("items.0.specimen") == lab.id_of(unnamed)
    expect doubts.json_at("items.0.runs") == "[{upper},{lower}]"
    expect is_refused(mark_at(ann, slide, [(0, 0)]), 409, "not_sharp")
  })
}

test "a threshold gets the first refusal that applies, which changes nothing" with scenarios {
  with_server(() => {
    team = new_lab()
    (ann, bo, outsider) = (team.curator, team.specialist, lab.sign_up("cy"))
    (slide, unknown) = (team.add_marked_stack(shared_middle), "{team.path}/slides/unknown")
    _ = team.close()

    values = ["null", "-1", "65536", "60.5", `"60"`]
    for body in values.map(value => "\{\"threshold\":{value}}") + ["", "null", `{}`] {
      for client in [ann, bo, outsider] {
        expect client.put("{slide}/threshold", body).status() == 400
      }
    }

    expect put_threshold(outsider, slide, 70).status() == 404
    expect is_refused(put_threshold(bo, slide, 70), 403, "not_curator")
    expect put_threshold(ann, unknown, 70).status() == 404
    expect ann.get(slide).int_at("threshold") == 50 and summary(team.proposal()) == "1 [100]"

    // 95 would also leave both features sharp nowhere.
    expect team.approve(1).status() == 200
    for path in [slide, unknown] {
      expect put_threshold(outsider, path, 95).status() == 404
      expect is_refused(put_threshold(bo, path, 95), 403, "not_curator")
      expect is_refused(put_threshold(ann, path, 95), 409, "project_archived")
    }
  })
}

test "a threshold leaves citations and other slides as they were" with scenarios {
  with_server(() => {
    team = new_lab()
    (ann, first) = (team.curator, team.add_marked_stack(shared_middle))
    second = team.add_marked_stack(shared_middle)
    expect cite(ann, first, [100]).status() == 201
    closed = team.close()
    expect summary(closed) == "1 [100]" and closed.json_at("slides.1.keep") == "[100]"

    expect put_threshold(ann, first, 70).status() == 200
    expect summary(team.proposal()) == "2 [0,100,200]"
    expect team.proposal().json_at("slides.1") == closed.json_at("slides.1")
    expect ann.get(second).int_at("threshold") == 50
  })
}

test "a threshold can't blur the plane that a feature names, until that's corrected"
    with scenarios {
  with_server(() => {
    team = new_lab()
    (ann, slide) = (team.curator, team.add_stack([[0, 0, 0, 0, 0], two_grains]))
    specimen = add_specimen_at(team.specialist, slide, [(1, 400)])
    _ = team.close()

    // The rest of its run would still be sharp.
    refused = put_threshold(ann, slide, 56)
    expect is_refused(refused, 409, "not_sharp") and refused.contains("column 1, row 0")
    expect ann.get(slide).int_at("threshold") == 50 and summary(team.proposal()) == "1 [300]"
    expect put_threshold(ann, slide, 55).status() == 200

    expect lab.correct(ann, specimen, 0, 300).status() == 200
    expect put_threshold(ann, slide, 56).status() == 200
  })
}

test "a threshold can't leave a sharp feature sharp nowhere, until its mark is withdrawn"
    with scenarios {
  with_server(() => {
    team = new_lab()
    (ann, slide) = (team.curator, team.add_stack([[60, 90], [10, 49]]))
    specimen = add_specimen(team.specialist, slide, [0])
    expect mark(ann, slide, [1]).json_at("features.0.clear") == "null"

    expect is_refused(put_threshold(ann, slide, 91), 409, "not_sharp")
    expect ann.get(slide).int_at("threshold") == 50
    expect put_threshold(ann, slide, 90).status() == 200

    // The feature that was never sharp doesn't hold the threshold down.
    expect ann.delete(specimen).status() == 204
    for threshold in [65_535, 0] {
      expect put_threshold(ann, slide, threshold).int_at("threshold") == threshold
    }
  })
}

test "later corrections and withdrawals go by the new threshold" with scenarios {
  with_server(() => {
    team = new_lab()
    (ann, slide) = (team.curator, team.add_stack([[60, 90]]))
    specimen = add_specimen(team.specialist, slide, [0])
    expect put_threshold(ann, slide, 70).status() == 200
    expect is_refused(lab.correct(ann, specimen, 0, 0), 409, "not_sharp")
    expect is_refused(lab.withdraw_plane(ann, slide, 100), 409, "plane_needed")

    expect put_threshold(ann, slide, 60).status() == 200
    expect lab.correct(ann, specimen, 0, 0).status() == 200
    expect lab.withdraw_plane(ann, slide, 100).status() == 204
  })
}

test "a threshold that's retried under its key isn't set again" with scenarios {
  with_server(() => {
    team = new_lab()
    (ann, slide) = (team.curator, team.add_marked_stack(shared_middle))
    _ = team.close()
    keyed = ann.with_header("idempotency-key", "k")
    first = put_threshold(keyed, slide, 70)
    expect put_threshold(ann, slide, 60).status() == 200

    expect put_threshold(keyed, slide, 70).body == first.body
    expect ann.get(slide).int_at("threshold") == 60 and summary(team.proposal()) == "3 [100]"
  })
}

test "a threshold that races an approval either stops it or is refused" with scenarios {
  set_time_limit(2m)
  with_server(() => {
    team = new_lab()
    (ann, slide) = (team.curator, team.add_marked_stack(shared_middle))
    _ = team.close()
    statuses = simulate(
      only: [],
      () => tasks.all(() => put_threshold(ann, slide, 70).status(), () => team.approve(1).status()),
    )

    expect (statuses, ann.get(slide).int_at("threshold"), team.kept(slide).size) is (
      (200, 409),
      70,
      3,
    ) | ((409, 200), 50, 1)
  })
}

test "a threshold that races a mark or a withdrawal can't leave a feature blurred" with scenarios {
  set_time_limit(2m)
  with_server(() => {
    team = new_lab()
    (ann, slide) = (team.curator, team.add_stack([[60, 90]]))
    _ = add_specimen(team.specialist, slide, [0])
    statuses = simulate(
      only: [],
      () => tasks.all(
        () => put_threshold(ann, slide, 70).status(),
        () => mark_at(team.specialist, slide, [(0, 0)]).status(),
        () => lab.withdraw_plane(ann, slide, 100).status(),
      ),
    )

    expect statuses is (200, 409, 409) | (409, 201, 204)
  })
}

test "whatever fails, an acknowledged threshold is kept, and the proposal knows of it"
    with scenarios {
  set_time_limit(5m)
  with_server(() => {
    team = new_lab()
    (ann, slide) = (team.curator, team.add_marked_stack(shared_middle))
    _ = team.close()
    reply = simulate(() => put_threshold(ann, slide, 70))

    is_saved = ann.get(slide).int_at("threshold") == 70
    expect is_saved or reply.end is not :status(200)
    expect summary(team.proposal()) == if is_saved { "2 [0,200]" } else { "1 [100]" }
  })
}

test "on a full disk, a threshold is refused and changes nothing" with scenarios {
  with_server(() => {
    team = new_lab()
    (ann, slide) = (team.curator, team.add_marked_stack(shared_middle))
    _ = team.close()
    lab.fill_disk()
    expect put_threshold(ann, slide, 70).status() == 507
    expect ann.get(slide).int_at("threshold") == 50 and summary(team.proposal()) == "1 [100]"
  })
}

test "a refused threshold gives the highest that would do, and the feature that sets it"
    with scenarios {
  with_server(() => {
    team = new_lab()
    (ann, slide) = (team.curator, team.add_stack([[90, 72, 10], [64, 80, 10], [20, 45, 30]]))
    _ = add_specimen(team.specialist, slide, [0])
    named = lab.id_of(add_specimen_at(team.specialist, slide, [(1, 0)]))
    faint = lab.id_of(add_specimen(team.specialist, slide, [2]))

    for threshold in [95, 65] {
      expect lab.is_held_to(put_threshold(ann, slide, threshold), 64, named, feature: 0, column: 1)
    }

    for threshold in [64, 40] { expect put_threshold(ann, slide, threshold).status() == 200 }
    expect lab.is_held_to(put_threshold(ann, slide, 50), 45, faint, feature: 0, column: 2)
  })
}

test "of features that set the same highest threshold, a refusal names the earliest marked"
    with scenarios {
  with_server(() => {
    team = new_lab()
    (ann, slide) = (team.curator, team.add_stack([[70], [70]]))
    specimens = [1, 0].map(column => add_specimen(ann, slide, [column]))
    ids = specimens.map(specimen => lab.id_of(specimen))
    expect lab.is_held_to(put_threshold(ann, slide, 71), 70, ids[0], feature: 0, column: 1)

    expect ann.delete(specimens[0]).status() == 204
    expect lab.is_held_to(put_threshold(ann, slide, 71), 70, ids[1], feature: 0, column: 0)
  })
}
