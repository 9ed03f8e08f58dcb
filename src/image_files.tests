// Approvals and uploads, when images' files have been lost or damaged.
import json
import runtime
import tasks
import server/scenarios { kill, start }
import ./lab {
  Damage, Lab, id_of, is_refused, mark, new_lab, picture, put_form, put_plane, shared_middle, spoil,
  summary, with_server,
}

test "an approval that would keep a lost image is refused, until that plane is uploaded again"
    with scenarios {
  with_server(() => {
    team = new_lab()
    (ann, slide) = (team.curator, team.add_marked_stack(shared_middle))
    expect summary(team.close()) == "1 [100]"
    spoil(picture(100), each(Damage.all))

    refused = team.approve(1)
    expect is_refused(refused, 409, "image_lost")
    expect refused.text_at("message").contains("depth 100 of slide {id_of(slide)}")
    expect ann.get(team.path).text_at("stage") == "closed"
    expect team.can_see(slide, 0) and team.can_see(slide, 200)

    other_image = put_form(ann, "{slide}/planes/100", "[[60,60]]", picture(101))
    expect is_refused(other_image, 409, "depth_taken")
    expect is_refused(put_plane(ann, slide, 100, [60, 61]), 409, "depth_taken")
    expect not team.can_see(slide, 100)

    expect put_plane(ann, slide, 100, [60, 60]).status() == 200
    expect team.can_see(slide, 100) and summary(team.proposal()) == "1 [100]"
    expect team.approve(1).status() == 200 and team.can_see(slide, 100)
  })
}

test "a lost image that isn't kept stops nothing, and a kept one can be mended after approval"
    with scenarios {
  with_server(() => {
    team = new_lab()
    (ann, slide) = (team.curator, team.add_marked_stack(shared_middle))
    _ = team.close()
    spoil(picture(0), :deleted)
    expect team.approve(1).status() == 200

    spoil(picture(100), :cut_short)
    expect put_plane(ann, slide, 100, [60, 60]).status() == 200
    expect team.can_see(slide, 100)
    kill()
    start([])
    expect team.can_see(slide, 100)

    expect is_refused(put_plane(ann, slide, 0, [90, 10]), 409, "project_archived")
    expect ann.get("{slide}/planes/0/image").status() == 410
  })
}

// One of two slides' planes. Each has its own depth, which is 100 times this.
type Level = Int where 0 <= it < 6
type Score = Int where 48 <= it <= 52

// `mix_up` exchanges two planes' files, so that each is whole but is the wrong image.
type Mishap = spoil(Level, Damage) | mix_up(Level, Level) | upload_again(Level)
type Mishaps = List<Mishap> where it.size <= 4

// Two slides of three planes, and the planes whose files aren't as they were uploaded.
data Shelf { team: Lab, slides: List<Text>, scores: [Score; 6], lost: Set<Int>, removed: Set<Int> }

fn Shelf.upload(self, level: Int) -> Int {
  put_plane(@team.specialist, @slides[level / 3], level * 100, [@scores[level]]).status()
}

fn Shelf.is_whole(self, level: Int) -> Bool { not @lost.has(level) and not @removed.has(level) }

fn Shelf.suffer(edit self, mishaps: Mishaps) {
  for mishap in mishaps {
    match mishap {
      :spoil(level, damage) => if @is_whole(level) {
        spoil(picture(level * 100), damage)
        @lost.add(level)
      }
      :mix_up(level, other) => if level != other and @is_whole(level) and @is_whole(other) {
        lab.swap_files(picture(level * 100), picture(other * 100))
        @lost.extend([Int(level), Int(other)])
      }
      :upload_again(level) => {
        expect @upload(level) == if @removed.has(level) { 409 } else { 200 }
        _ = @lost.swap_remove(level)
      }
    }
  }

  for level in 0..6 {
    slide = @slides[level / 3]
    expect @team.can_see(slide, level * 100) == @is_whole(level)
    expect @team.kept(slide).has(level * 100) == not @removed.has(level)
    scores = @team.specialist.get("{slide}/planes/{level * 100}/scores")
    expect scores.json_at("scores") == "[[{@scores[level]}]]"
  }
}

test "whatever befalls the files, an approval goes through just if all that it keeps can be read" (
  scores: [Score; 6],
  cited: Level,
  while_open: Mishaps,
  while_closed: Mishaps,
  once_archived: Mishaps,
) with scenarios {
  set_time_limit(2m)
  with_server(() => {
    team = new_lab()
    slides = [0, 1].map(_ => team.add_slide(columns: 1))
    var shelf = Shelf { team, slides, scores, lost: Set(), removed: Set() }
    for level in 0..6 { expect shelf.upload(level) == 201 }
    for slide in slides { _ = mark(team.specialist, slide, [0]) }
    _ = lab.cite(team.specialist, slides[cited / 3], [cited * 100])

    shelf.suffer(while_open)
    proposal = team.close()
    shelf.suffer(while_closed)

    kept = [0, 1].flat_map(i => json.decode<List<Int>>(proposal.json_at("slides.{i}.keep")))
    loop {
      lost = kept.map(depth => depth / 100).filter(level => shelf.lost.has(level))
      if lost.is_empty() { break }
      refused = team.approve(1)
      expect is_refused(refused, 409, "image_lost") and team.proposal().body == proposal.body
      named = lost.first_where(level => {
        refused.contains("depth {level * 100} of slide {id_of(slides[level / 3])}")
      })

      shelf.suffer([:upload_again(Level(named else panic("the message names a lost plane")))])
    }

    expect team.approve(1).status() == 200
    shelf.removed = Set.of([0, 1, 2, 3, 4, 5].filter(level => not kept.has(level * 100)))
    shelf.suffer(once_archived)
  })
}

test "uploading a plane again saves nothing unless its file is lost" with scenarios {
  with_server(() => {
    team = new_lab()
    (ann, slide) = (team.curator, team.add_marked_stack(shared_middle))
    (rows, listed) = (scenarios.stored_rows("images"), ann.get("{slide}/planes").body)
    expect put_plane(ann, slide, 100, [60, 60]).status() == 200
    expect rows.size == 3 and scenarios.stored_rows("images") == rows

    spoil(picture(100), :altered)
    expect put_plane(ann, slide, 100, [60, 60]).status() == 200
    expect team.can_see(slide, 100) and ann.get("{slide}/planes").body == listed
  })
}

test "an approval's retry gets the proposal, even if an image has been lost since" with scenarios {
  with_server(() => {
    team = new_lab()
    _ = team.add_marked_stack(shared_middle)
    _ = team.close()
    approval = team.curator.with_header("idempotency-key", "k")
      .new_request("POST", "{team.path}/approve", `{"proposal":1}`)
    first = approval.send()
    spoil(picture(100), :deleted)
    expect first.status() == 200 and approval.send().body == first.body
    expect is_refused(team.approve(1), 409, "project_archived")
  })
}

test "while an approval waits for an image, others work on, and a mark overtakes it"
    with scenarios {
  with_server(() => {
    team = new_lab()
    slide = team.add_marked_stack(shared_middle)
    _ = team.close()
    scenarios.set_disk_fault(:stalled(lab.files_of(picture(100))[0].0))
    (approval, _) = tasks.all(
      () => team.approve(1),
      () => {
        _ = tasks.sleep(1s)
        expect team.can_see(slide, 0) and mark(team.specialist, slide, [0]).status() == 201
        scenarios.set_disk_fault(:ok)
      },
    )

    expect is_refused(approval, 409, "stale_proposal") and team.kept(slide) == [0, 100, 200]
  })
}

test "an approval is refused if the memory fills while it waits for an image" with scenarios {
  with_server(() => {
    team = new_lab()
    slide = team.add_marked_stack(shared_middle)
    _ = team.close()
    scenarios.set_disk_fault(:stalled(lab.files_of(picture(100))[0].0))
    (approval, _) = tasks.all(
      () => team.approve(1),
      () => {
        _ = tasks.sleep(1s)
        runtime.simulate_memory_shortage(true)
        scenarios.set_disk_fault(:ok)
      },
    )

    expect is_refused(approval, 507, "memory") and team.kept(slide) == [0, 100, 200]
  })
}

test "an approval of a number that's only reached while it runs isn't let through unchecked"
    with scenarios {
  set_time_limit(2m)
  with_server(() => {
    team = new_lab()
    slide = team.add_marked_stack(shared_middle)
    _ = team.close()
    spoil(picture(200), :deleted)
    (approval, report) = simulate(
      only: [],
      () => tasks.all(() => team.approve(2), () => lab.cite(team.specialist, slide, [200])),
    )

    expect approval.status() == 409 and report.status() == 201
    expect team.kept(slide) == [0, 100, 200]
  })
}

test "uploads that race to mend a plane both succeed, and an approval goes by either moment"
    with scenarios {
  set_time_limit(2m)
  with_server(() => {
    team = new_lab()
    slide = team.add_marked_stack(shared_middle)
    _ = team.close()
    spoil(picture(100), :cut_short)
    (uploads, approval) = simulate(
      only: [],
      () => tasks.all(
        () => tasks.map_index(2, _ => put_plane(team.specialist, slide, 100, [60, 60]).status()),
        () => team.approve(1),
      ),
    )

    expect uploads == [200, 200] and team.can_see(slide, 100)
    expect approval.status() == 200 or is_refused(approval, 409, "image_lost")
    expect team.kept(slide) == if approval.status() == 200 { [100] } else { [0, 100, 200] }
  })
}

test "whatever fails, an acknowledged upload has mended its plane, and no other is harmed"
    with scenarios {
  set_time_limit(5m)
  with_server(() => {
    team = new_lab()
    slide = team.add_marked_stack(shared_middle)
    spoil(picture(100), :cut_short)
    reply = simulate(() => put_plane(team.specialist, slide, 100, [60, 60]))

    expect team.can_see(slide, 100) or reply.end is not :status(200)
    expect team.can_see(slide, 0) and team.kept(slide) == [0, 100, 200]
  })
}

test "a plane whose file is lost can be withdrawn or cited, and only an approval notices"
    with scenarios {
  with_server(() => {
    team = new_lab()
    (ann, slide) = (team.curator, team.add_marked_stack(shared_middle))
    for depth in [0, 200] { spoil(picture(depth), :deleted) }
    expect lab.withdraw_plane(ann, slide, 200).status() == 204
    expect lab.cite(ann, slide, [0]).status() == 201
    expect summary(team.close()) == "1 [0,100]"

    refused = team.approve(1)
    expect is_refused(refused, 409, "image_lost") and refused.contains("depth 0 of slide")
    expect put_plane(ann, slide, 0, [90, 10]).status() == 200
    expect team.approve(1).status() == 200
  })
}

test "an approval is refused for a full memory before it is for a lost image" with scenarios {
  with_server(() => {
    team = new_lab()
    _ = team.add_marked_stack(shared_middle)
    _ = team.close()
    spoil(picture(100), :deleted)

    runtime.simulate_memory_shortage(true)
    expect is_refused(team.approve(1), 507, "memory")
    runtime.simulate_memory_shortage(false)
    expect is_refused(team.approve(1), 409, "image_lost")
  })
}
