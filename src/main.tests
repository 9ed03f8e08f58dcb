// Tests that find every route by themselves.
import runtime
import tasks
import server/access_test { Customer }
import server/request_search
import server/scenarios { Reply, TestClient }
import server/two_worlds
import ./lab {
  Lab, add_specimen, cite, mark, new_lab, picture, put_form, sign_up, specimen_address, with_server,
}

// Gives the project a slide with a corrected mark, a cited plane and a spare one, and another slide
// with a doubt. Then closes it.
fn fill_and_close(team: Lab, name: Str) {
  slide = team.add_slide(columns: 2)
  for depth, scores in ["[[90,10]]", "[[60,70]]", "[[10,90]]"] {
    image = concat([picture(depth), name])
    expect put_form(team.specialist, "{slide}/planes/{depth}", scores, image).status() == 201
  }

  specimen = add_specimen(team.specialist, slide, [0])
  expect lab.correct(team.specialist, specimen, 0, 1).status() == 200
  expect mark(team.specialist, team.add_slide(columns: 1), [0]).status() == 201
  expect cite(team.specialist, slide, [1]).status() == 201
  expect team.close().status() == 200
}

// A team with a project at each stage.
fn set_up_customer(name: Str) -> Customer {
  team = new_lab(name)
  fill_and_close(team, name)
  earlier = lab.add_project(team.curator, team.specialist)
  fill_and_close(earlier, name)
  expect earlier.approve(1).status() == 200
  later = lab.add_project(team.curator, team.specialist)
  fill_and_close(later, name)
  expect later.reopen().status() == 204

  Lab { curator, specialist, path } = team
  spare = sign_up("{name}3")
  expect curator.put("{path}/team/{name}3", `{"role":"curator"}`).status() == 200

  Customer {
    people: [curator, specialist],
    leavers: [(spare, curator.new_request("DELETE", "{path}/team/{name}3", ""))],
  }
}

test "each route keeps teams apart" with scenarios {
  set_time_limit(5m)

  // A curator may add any member to their own team, including one who is on other teams.
  access_test.run(with_server, set_up_customer, [
    :shared_input("PUT /projects/:project/team/:name", "name"),
  ])
}

// The outsider tries every value of the scene in every part of a path, so the scene is kept small.
// A correction's path has four parts, which is more than one test can hold, so those are sent by
// hand.
test "an outsider can't tell what a team has done" with scenarios {
  set_time_limit(5m)
  by_hand = "PUT /projects/:project/slides/:slide/specimens/:id/features/:position"
  two_worlds.run(with_server, except: [by_hand], worlds => {
    (ann, bo) = (sign_up("ann"), sign_up("bo"))
    path = "/projects/{ann.post("/projects", `{"name":"a"}`).text_at("id")}"
    team = Lab { curator: ann, specialist: ann, path }
    known = team.add_slide(columns: 1)
    marked = worlds.secretly(owner: ann, outsiders: [bo], () => {
      expect lab.put_plane(ann, known, 0, [90]).status() == 201
      slide = team.add_stack([[90]])
      expect mark(ann, slide, [0]).status() == 201 and cite(ann, slide, [0]).status() == 201
      expect team.close().status() == 200
      mark(ann, known, [0])
    })

    _ = lab.withdraw_plane(bo, known, 0)
    specimen = specimen_address(known, marked.text_at("id"))
    for position in [0, 1] {
      for depth in [none, some(0), some(50)] { _ = lab.correct(bo, specimen, position, depth) }
    }
  })
}

// This fails if a generated request breaks a rule in `State.rules`, panics or gets a 500.
test "no sequence of requests breaks a rule" (seed: request_search.Seed) with scenarios {
  set_time_limit(5m)
  request_search.run(with_server, seed, set_up_customer)
}

// Fills in a route's pattern. Its plane is the one at depth 0.
fn path_for(pattern: Str, team: Lab, slide: Str, id: Str) -> Text {
  pattern
    .replace("/projects/:project", team.path)
    .replace(":slide", lab.id_of(slide))
    .replace(":id", id)
    .replace(":name", team.specialist.name)
    .replace(":depth", "0")
    .replace(":position", "0")
}

fn outcome(reply: Reply) -> (Int, List<u8>) { (reply.status(), reply.bytes()) }

test "a read that overlaps an approval gets what it would have before, or after" with scenarios {
  set_time_limit(5m)
  with_server(() => {
    // The approval removes depth 0, which until then is the specimen's best plane.
    team = new_lab()
    slide = team.add_stack([[90, 60]])
    specimen = mark(team.specialist, slide, [0]).text_at("id")
    report = cite(team.specialist, slide, [100]).text_at("id")
    _ = team.close()

    paths = scenarios.served_routes().filter_map(((method, pattern)) => {
      id = if pattern.contains("/reports/") { report } else { specimen }
      if method == "GET" { some(path_for(pattern, team, slide, id)) } else { none }
    })

    before = paths.map(path => outcome(team.specialist.get(path)))
    expect before.all(((status, _)) => status == 200)

    // Each route has several readers, so that one is likely to be partway through.
    (approval, during) = simulate(
      only: [],
      () => tasks.all(
        () => team.approve(1),
        () => tasks.map_index(
          4 * paths.size,
          i => outcome(team.specialist.get(paths[i % paths.size])),
        ),
      ),
    )

    expect approval.status() == 200
    after = paths.map(path => outcome(team.specialist.get(path)))
    for i, got in during {
      at = i % paths.size
      expect [before[at], after[at]].has(got)
    }
  })
}

// Each route that writes to a project has to accept one of these, so add one for a new route.
fn sample_bodies(slide: Str) -> List<Text> {
  [
    "",
    `{"role":"curator"}`,
    `{"name":"a","columns":1,"rows":1,"threshold":50}`,
    `{"taxon":"a","features":[{"name":"a","column":0,"row":0}]}`,
    `{"title":"a","cites":[{"slide":"SLIDE","depth":0}]}`.replace("SLIDE", lab.id_of(slide)),
    `{"depth":100}`,
    `{"threshold":60}`,
    `{"proposal":1}`,
    `{"proposal":2}`,
  ]
}

// A curator's request, to a project whose slide has planes at 0 and 100.
data Attempt { team: Lab, slide: Text, method: Text, path: Text, body: Text }

fn Attempt.send_as(self, client: TestClient) -> Reply { client.call(@method, @path, @body) }

// Has `send` try the sample bodies on one route, in a new project, until one is accepted. If the
// project is closed, a mark has overtaken its first proposal.
fn tries_route(
  team: Lab,
  method: Str,
  pattern: Str,
  is_closed: Bool,
  send: fn(Attempt) -> Reply,
) -> Bool {
  slide = team.add_stack([[10, 90]])
  team.add_long_named_slides()
  if is_closed { _ = team.close() }
  specimen = mark(team.specialist, slide, [0]).text_at("id")
  path = path_for(pattern, team, slide, specimen)
  for body in sample_bodies(slide) {
    if send(Attempt { team, slide, method, path, body }).status() < 300 { return true }
  }

  false
}

// Tries every route that writes to a project, both open and closed. Uploads aren't JSON, and are
// left to planes.tests.
fn try_every_write(send: fn(Attempt) -> Reply) {
  (curator, specialist) = (sign_up("ann"), sign_up("bo"))
  for (method, pattern) in scenarios.served_routes() {
    is_upload = method == "PUT" and pattern.ends_with("/planes/:depth")
    if method is "GET" | "HEAD" or is_upload or not pattern.starts_with("/projects/") { continue }

    var is_accepted = false
    for is_closed in [false, true] {
      team = lab.add_project(curator, specialist)
      if tries_route(team, method, pattern, is_closed, send) { is_accepted = true }
    }

    expect (pattern, is_accepted) == (pattern, true)
  }
}

test "what's stored for a retry goes by the size of the request, and not of the project"
    with scenarios {
  set_time_limit(2m)
  with_server(() => try_every_write(attempt => {
    key = "{attempt.method}{lab.id_of(attempt.slide)}"
    held = lab.bytes_held_for_repeats()
    reply = attempt.send_as(attempt.team.curator.with_header("idempotency-key", key))
    expect lab.bytes_held_for_repeats() - held <= attempt.body.size + 2_000
    reply
  }))
}

// The proofs can't tell a number that a curator sent from one that a route looked up.
test "no route removes an image unless it's sent the latest proposal's number, or withdraws it"
    with scenarios {
  set_time_limit(2m)
  with_server(() => try_every_write(attempt => {
    reply = attempt.send_as(attempt.team.curator)
    kept = attempt.team.curator.get("{attempt.slide}/planes").int_at("items.size")
    if attempt.path == "{attempt.slide}/planes/0" and reply.status() == 204 {
      expect attempt.team.kept(attempt.slide) == [100]
    } else {
      expect kept == 2 or attempt.body == `{"proposal":2}`
    }

    reply
  }))
}

test "no route archives a project, or removes its other images, while the one it keeps is lost"
    with scenarios {
  set_time_limit(2m)
  with_server(() => try_every_write(attempt => {
    Attempt { team, slide, .. } = attempt
    lab.spoil(picture(100), :deleted)
    reply = attempt.send_as(team.curator)
    expect team.curator.get(team.path).text_at("stage") != "archived"
    expect attempt.path == "{slide}/planes/0"
      or team.curator.get("{slide}/planes/0/image").status() == 200
    if not lab.is_refused(reply, 409, "image_lost") { return reply }

    expect lab.put_plane(team.curator, slide, 100, [90]).status() == 200
    attempt.send_as(team.curator)
  }))
}

test "no route archives a project while memory is too full for a mark" with scenarios {
  set_time_limit(2m)
  with_server(() => try_every_write(attempt => {
    Attempt { team, slide, .. } = attempt
    runtime.simulate_memory_shortage(true)
    expect mark(team.specialist, slide, [0]).status() == 507
    reply = attempt.send_as(team.curator)
    expect team.curator.get(team.path).text_at("stage") != "archived"

    runtime.simulate_memory_shortage(false)
    if reply.status() == 507 { attempt.send_as(team.curator) } else { reply }
  }))
}
