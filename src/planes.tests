import runtime
import tasks
import server/scenarios { TestClient, becomes_true, count_files_containing, kill, start }
import ./lab {
  add_specimen, add_specimen_at, cite, is_refused, mark, mark_at, new_lab, picture, put_form,
  put_plane, shared_middle, specimen_address, two_grains, with_server, withdraw_plane,
}

test "planes are served as they were sent, in order of depth" with scenarios {
  with_server(() => {
    team = new_lab()
    (ann, slide) = (team.curator, team.add_slide(columns: 2))
    for depth in [1000, -500, 200] {
      expect put_plane(ann, slide, depth, [7, 65_535]).status() == 201
    }

    listed = ann.get("{slide}/planes")
    expect [0, 1, 2].map(i => listed.int_at("items.{i}.depth")) == [-500, 200, 1000]
    expect ann.get("{slide}/planes/-500/scores").json_at("scores") == "[[7,65535]]"

    image = ann.get("{slide}/planes/-500/image")
    expect image.bytes() == picture(-500) and image.header("content-type") == "image/jpeg"
    expect ann.get("{slide}/planes/0/image").status() == 404
  })
}

test "a plane needs an image and a score for each patch" with scenarios {
  with_server(() => {
    team = new_lab()
    (ann, path) = (team.curator, "{team.add_slide(columns: 2)}/planes/0")
    for scores in ["[[1]]", "[[1],[2]]", "[[1,2],[3,4]]", "[]"] {
      expect is_refused(put_form(ann, path, scores, picture(0)), 400, "wrong_grid")
    }

    for scores in ["[[1,-1]]", "[[1,65536]]", "[[1,0.5]]", "[1,2]", ""] {
      expect put_form(ann, path, scores, picture(0)).status() == 400
    }

    expect is_refused(put_form(ann, path, "[[1,2]]", "<svg/>"), 415, "bad_type")
    expect ann.get("{path}/scores").status() == 404
  })
}

test "a plane may be sent again, but not replaced" with scenarios {
  with_server(() => {
    team = new_lab()
    (ann, slide) = (team.curator, team.add_slide(columns: 1))
    expect put_plane(ann, slide, 0, [1]).status() == 201
    expect put_plane(ann, slide, 0, [1]).status() == 200
    expect is_refused(put_plane(ann, slide, 0, [2]), 409, "depth_taken")
    expect is_refused(put_form(ann, "{slide}/planes/0", "[[1]]", picture(9)), 409, "depth_taken")
    expect ann.get("{slide}/planes/0/image").bytes() == picture(0)
  })
}

test "whatever fails, an acknowledged plane is kept, and none is half saved" with scenarios {
  set_time_limit(5m)
  with_server(() => {
    team = new_lab()
    (ann, slide) = (team.curator, team.add_slide(columns: 1))
    replies = simulate(() => tasks.map_index(2, depth => put_plane(ann, slide, depth, [60])))

    for depth, reply in replies {
      image = ann.get("{slide}/planes/{depth}/image")
      expect image.status() == ann.get("{slide}/planes/{depth}/scores").status()
      if reply.end is :status(201) or image.status() != 404 {
        expect image.bytes() == picture(depth)
      }
    }
  })
}

test "an image whose file is lost is an error, and doesn't pass for one that was removed"
    with scenarios {
  with_server(() => {
    team = new_lab()
    slide = team.add_stack([[90]])
    lab.spoil(picture(0), :deleted)
    expect team.curator.get("{slide}/planes/0/image").status() == 503
  })
}

test "a plane that was uploaded by mistake can be withdrawn, and its depth takes another"
    with scenarios {
  with_server(() => {
    team = new_lab()
    (ann, slide) = (team.curator, team.add_stack([[80, 99, 10], [10, 99, 70]]))
    specimen = add_specimen(ann, slide, [0, 1])
    expect ann.get(specimen).int_at("best_depth") == 100
    cached = ann.with_header("if-none-match", ann.get("{specimen}/best").header("etag"))

    expect withdraw_plane(ann, slide, 100).status() == 204
    expect becomes_true(1m, () => count_files_containing("plane 100") == 0)
    for is_restarted in [false, true] {
      if is_restarted {
        kill()
        start([])
      }

      shown = ann.get(specimen)
      expect shown.json_at("features.0.clear") == `{"from":0,"to":0,"peak":0}`
      expect shown.json_at("features.1.clear") == `{"from":200,"to":200,"peak":200}`
      expect shown.int_at("best_depth") == 0
      sequence = ann.get("{specimen}/sequence")
      expect sequence.int_at("frames.size") == 2
      expect [0, 1].map(i => sequence.int_at("frames.{i}.depth")) == [0, 200]

      expect team.kept(slide) == [0, 200]
      for part in ["image", "scores"] {
        expect ann.get("{slide}/planes/100/{part}").status() == 404
      }

      expect withdraw_plane(ann, slide, 100).status() == 404
    }

    expect put_form(ann, "{slide}/planes/100", "[[60,60]]", picture(101)).status() == 201
    expect ann.get(specimen).int_at("best_depth") == 100
    expect cached.get("{specimen}/best").bytes() == picture(101)
    proposal = team.close()
    expect proposal.json_at("slides.0.keep") == "[100]"
    expect proposal.json_at("slides.0.remove") == "[0,200]"
  })
}

// What the service says of a slide with planes at 0 to 400 and one specimen, apart from ids.
fn answers(client: TestClient, slide: Str) -> List<Text> {
  shown = client.get("{slide}/specimens")
  specimen = specimen_address(slide, shown.text_at("items.0.id"))
  var all = ["best_depth", "features"].map(field => shown.json_at("items.0.{field}"))
  var paths: List<Text> = ["{slide}/planes", "{specimen}/best", "{specimen}/sequence"]
  for depth in 0..=400 by 100 {
    for part in ["image", "scores"] { paths.push("{slide}/planes/{depth}/{part}") }
  }

  for path in paths {
    reply = client.get(path)
    all.push("{reply.status()} {reply.bytes().utf8_lossy().replace(slide, "")}")
  }

  all
}

type Score = Int where 48 <= it <= 52
type Level = Int where 0 <= it < 5

test "after any withdrawals, a slide is like one to which those planes were never uploaded" (
  scores: [[Score; 5]; 2],
  levels: List<Level>,
) with scenarios {
  set_time_limit(2m)
  with_server(() => {
    team = new_lab()
    curves = scores.map(curve => curve.map(score => Int(score)))
    (ann, slide) = (team.curator, team.add_stack(curves))
    _ = mark(ann, slide, [0, 1])

    var left = [0, 1, 2, 3, 4].map(level => level)
    for level in levels.first_items(6) {
      if not left.has(level) { continue }
      is_needed = curves.any(curve => left.filter(at => curve[at] >= 50) == [level])
      expect withdraw_plane(ann, slide, level * 100).status() == if is_needed { 409 } else { 204 }
      if not is_needed { left.retain(at => at != level) }
    }

    twin = team.add_slide(columns: 2)
    for at in left {
      _ = put_plane(ann, twin, at * 100, curves.map(curve => curve[at]))
    }

    _ = mark(ann, twin, [0, 1])
    expect answers(ann, slide) == answers(ann, twin)

    proposal = team.close()
    for field in ["keep", "remove", "never_sharp"] {
      expect proposal.json_at("slides.0.{field}") == proposal.json_at("slides.1.{field}")
    }
  })
}

test "a withdrawal that's retried under its key leaves a new plane at that depth" with scenarios {
  with_server(() => {
    team = new_lab()
    (ann, slide) = (team.curator.with_header("idempotency-key", "k"), team.add_stack([[99]]))
    expect withdraw_plane(ann, slide, 0).status() == 204
    expect put_plane(team.specialist, slide, 0, [60]).status() == 201
    expect withdraw_plane(ann, slide, 0).status() == 204
    expect team.kept(slide) == [0]
  })
}

test "withdrawing a blurred plane joins the runs on either side" with scenarios {
  with_server(() => {
    team = new_lab()
    (ann, slide) = (team.curator, team.add_stack([[80, 0, 70]]))
    specimen = add_specimen(ann, slide, [0])
    expect ann.get(specimen).json_at("features.0.clear") == `{"from":0,"to":0,"peak":0}`
    expect withdraw_plane(ann, slide, 100).status() == 204
    expect ann.get(specimen).json_at("features.0.clear") == `{"from":0,"to":200,"peak":0}`
  })
}

test "a feature's only sharp plane can't be withdrawn until its mark is" with scenarios {
  with_server(() => {
    team = new_lab()
    (ann, slide) = (team.curator, team.add_stack([[10, 90]]))
    specimen = add_specimen(ann, slide, [0])
    expect is_refused(withdraw_plane(ann, slide, 100), 409, "plane_needed")
    expect team.kept(slide) == [0, 100]
    expect ann.delete(specimen).status() == 204
    expect withdraw_plane(ann, slide, 100).status() == 204
  })
}

test "a plane that a feature names stays, and its run follows uploads and withdrawals"
    with scenarios {
  with_server(() => {
    team = new_lab()
    (ann, slide) = (team.curator, team.add_stack([two_grains]))
    specimen = add_specimen_at(ann, slide, [(0, 0)])
    expect is_refused(withdraw_plane(ann, slide, 0), 409, "plane_needed")
    expect withdraw_plane(ann, team.add_stack([two_grains]), 0).status() == 204

    expect put_plane(ann, slide, 50, [20]).status() == 201
    expect ann.get(specimen).json_at("features.0.clear") == `{"from":0,"to":0,"peak":0}`
    for depth in [50, 200] { expect withdraw_plane(ann, slide, depth).status() == 204 }
    expect ann.get(specimen).json_at("features.0.clear") == `{"from":0,"to":400,"peak":300}`
    expect ann.get(specimen).int_at("features.0.depth") == 0

    expect lab.correct(ann, specimen, 0, 100).status() == 200
    expect withdraw_plane(ann, slide, 0).status() == 204
    expect is_refused(withdraw_plane(ann, slide, 100), 409, "plane_needed")
  })
}

test "a mark that races the withdrawal of its plane either stops it or is refused" with scenarios {
  set_time_limit(2m)
  with_server(() => {
    team = new_lab()
    slide = team.add_stack([two_grains])
    statuses = simulate(
      only: [],
      () => tasks.all(
        () => mark_at(team.specialist, slide, [(0, 0)]).status(),
        () => withdraw_plane(team.curator, slide, 0).status(),
      ),
    )

    expect (statuses, team.kept(slide).has(0)) is ((201, 409), true) | ((409, 204), false)
  })
}

test "only a curator withdraws a plane, if it isn't cited and the project is open" with scenarios {
  with_server(() => {
    team = new_lab()
    (ann, slide) = (team.curator, team.add_stack([[90, 60, 10]]))
    _ = mark(ann, slide, [0])
    _ = cite(ann, slide, [100])
    expect is_refused(withdraw_plane(ann, slide, 100), 409, "plane_cited")
    expect withdraw_plane(team.specialist, slide, 200).status() == 403
    expect withdraw_plane(lab.sign_up("cy"), slide, 200).status() == 404

    expect team.close().int_at("number") == 1
    expect is_refused(withdraw_plane(ann, slide, 200), 409, "project_closed")
    _ = team.reopen()
    expect withdraw_plane(ann, slide, 200).status() == 204

    proposal = team.close()
    expect proposal.int_at("number") == 2
    expect proposal.json_at("slides.0.keep") == "[100]"
    expect proposal.json_at("slides.0.remove") == "[0]"
    expect team.approve(1).status() == 409 and team.approve(2).status() == 200
    for depth in [0, 100] {
      expect is_refused(withdraw_plane(ann, slide, depth), 409, "project_archived")
    }
  })
}

test "a withdrawal gets the first refusal that applies" with scenarios {
  with_server(() => {
    team = new_lab()
    (ann, slide) = (team.curator, team.add_stack([[90]]))
    _ = mark(ann, slide, [0])
    _ = mark_at(ann, slide, [(0, 0)])
    _ = cite(ann, slide, [0])
    expect is_refused(withdraw_plane(ann, slide, 0), 409, "plane_cited")

    missing = ["{slide}/planes/1", "{slide}/planes/2000000000", "{team.path}/slides/a/planes/0"]
    for path in missing { expect ann.delete(path).status() == 404 }

    _ = team.close()
    outsider = lab.sign_up("cy")
    for path in missing {
      expect outsider.delete(path).status() == 404 and team.specialist.delete(path).status() == 403
      expect is_refused(ann.delete(path), 409, "project_closed")
    }
  })
}

test "whatever fails, a withdrawal takes a plane's image and scores together, or neither"
    with scenarios {
  set_time_limit(5m)
  with_server(() => {
    team = new_lab()
    (ann, slide) = (team.curator, team.add_stack([[90, 60]]))
    reply = simulate(() => withdraw_plane(ann, slide, 100))

    is_gone = ann.get("{slide}/planes/100/scores").status() == 404
    expect is_gone or reply.end is not :status(204)
    expect team.kept(slide) == if is_gone { [0] } else { [0, 100] }
    for depth in team.kept(slide) {
      expect ann.get("{slide}/planes/{depth}/image").bytes() == picture(depth)
    }
  })
}

test "of two withdrawals that race for a feature's last sharp planes, one is refused"
    with scenarios {
  set_time_limit(2m)
  with_server(() => {
    team = new_lab()
    (ann, slide) = (team.curator, team.add_stack([[90, 60]]))
    _ = mark(ann, slide, [0])
    statuses = simulate(
      only: [],
      () => tasks.map_index(2, at => withdraw_plane(ann, slide, at * 100).status()),
    )

    expect (statuses, team.kept(slide)) is ([204, 409], [100]) | ([409, 204], [0])
  })
}

test "a report or a close that races a withdrawal either stops it or goes without the plane"
    with scenarios {
  set_time_limit(2m)
  with_server(() => {
    team = new_lab()
    (ann, slide) = (team.curator, team.add_stack([[90]]))
    (report, withdrawal, _) = simulate(
      only: [],
      () => tasks.all(
        () => cite(team.specialist, slide, [0]).status(),
        () => withdraw_plane(ann, slide, 0).status(),
        () => team.close().status(),
      ),
    )

    proposal = team.proposal()
    outcome = (report, withdrawal, team.kept(slide).size, proposal.int_at("keeps"))
    expect outcome is (201, 409, 1, 1) | (409, 204, 0, 0)
    expect proposal.int_at("removes") == 0
  })
}

test "a best plane that's read during withdrawals is always one that was the best" with scenarios {
  set_time_limit(5m)
  with_server(() => {
    team = new_lab()
    (ann, slide) = (team.curator, team.add_stack([[90, 80, 70, 60]]))
    best = "{add_specimen(ann, slide, [0])}/best"
    (_, replies) = simulate(
      only: [],
      () => tasks.all(
        () => tasks.map_index(3, at => withdraw_plane(ann, slide, at * 100).status()),
        () => tasks.map_index(12, _ => team.specialist.get(best)),
      ),
    )

    expect team.kept(slide) == [300]
    for reply in replies {
      expect [0, 100, 200, 300].any(depth => reply.bytes() == picture(depth))
    }
  })
}

test "a plane can be withdrawn from a full disk, which gives its room back" with scenarios {
  with_server(() => {
    team = new_lab()
    (ann, slide) = (team.curator, team.add_stack([[90]]))
    mistake = concat([picture(100), "x".repeat(2_000_000)])
    expect put_form(ann, "{slide}/planes/100", "[[99]]", mistake).status() == 201
    lab.fill_disk()
    expect mark(ann, slide, [0]).status() == 507

    expect withdraw_plane(ann, slide, 100).status() == 204
    expect becomes_true(1m, () => mark(ann, slide, [0]).status() == 201)
  })
}

test "when memory is short, a new plane is refused, but one can be sent again or withdrawn"
    with scenarios {
  with_server(() => {
    team = new_lab()
    (ann, slide) = (team.curator, team.add_stack([[90, 60]]))
    outsider = lab.sign_up("cy")
    closed = lab.add_project(ann, team.specialist)
    closed_slide = closed.add_slide(columns: 1)
    _ = closed.close()
    runtime.simulate_memory_shortage(true)

    expect is_refused(put_plane(ann, slide, 200, [10]), 507, "memory")
    expect put_plane(outsider, slide, 200, [10]).status() == 404
    expect put_plane(ann, slide, 0, [90]).status() == 200
    expect is_refused(put_plane(ann, slide, 0, [91]), 409, "depth_taken")
    expect withdraw_plane(ann, slide, 100).status() == 204
    expect team.kept(slide) == [0]
    expect is_refused(put_plane(ann, closed_slide, 0, [10]), 409, "project_closed")
  })
}

test "an upload gets the first refusal that applies" with scenarios {
  with_server(() => {
    team = new_lab()
    (ann, slide) = (team.curator, team.add_marked_stack(shared_middle))
    _ = team.close()

    path = "{slide}/planes/300"
    png = concat([[0x89], "PNG\r\n", [0x1a], "\n"])
    expect is_refused(put_form(ann, path, "[[60]]", "<svg/>"), 400, "wrong_grid")
    expect is_refused(put_form(ann, path, "[[60,60]]", "<svg/>"), 415, "bad_type")
    expect is_refused(put_form(ann, path, "[[60,60]]", png), 409, "project_closed")

    expect team.approve(1).status() == 200
    expect is_refused(put_plane(ann, slide, 100, [60, 61]), 409, "depth_taken")
    expect is_refused(put_plane(ann, slide, 0, [60, 61]), 409, "project_archived")
  })
}
