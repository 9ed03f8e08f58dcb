// Tests that find every route by themselves.
import server/access_test { Customer }
import server/request_search
import server/scenarios
import server/two_worlds
import ./lab { Lab, cite, mark, new_lab, picture, put_form, sign_up, with_server }

// Gives the project a slide with a mark, a cited plane and a spare one, and closes it.
fn fill_and_close(team: Lab, name: Str) {
  slide = team.add_slide(columns: 2)
  for depth, scores in ["[[90,10]]", "[[60,70]]", "[[10,90]]"] {
    image = concat([picture(depth), name])
    expect put_form(team.specialist, "{slide}/planes/{depth}", scores, image).status() == 201
  }

  expect mark(team.specialist, slide, [0]).status() == 201
  expect cite(team.specialist, slide, [1]).status() == 201
  expect team.close().status() == 200
}

// A team with one closed project and one that's archived.
fn set_up_customer(name: Str) -> Customer {
  team = new_lab(name)
  fill_and_close(team, name)
  earlier = lab.add_project(team.curator, team.specialist)
  fill_and_close(earlier, name)
  expect earlier.approve(1).status() == 200

  Lab { curator, specialist, path } = team
  spare = sign_up("{name}3")
  expect curator.put("{path}/team/{name}3", `{"role":"curator"}`).status() == 200

  Customer {
    people: [curator, specialist],
    leavers: [(spare, curator.new_request("DELETE", "{path}/team/{name}3", ""))],
  }
}

test "each route keeps teams apart" with scenarios {
  set_time_limit(5m)

  // A curator may add any member to their own team, including one who is on other teams.
  access_test.run(with_server, set_up_customer, [
    :shared_input("PUT /projects/:project/team/:name", "name"),
  ])
}

// The outsider tries every value of the scene in every part of a path, so the scene is kept small.
test "an outsider can't tell what a team has done" with scenarios {
  set_time_limit(5m)
  two_worlds.run(with_server, worlds => {
    (ann, bo) = (sign_up("ann"), sign_up("bo"))
    path = "/projects/{ann.post("/projects", `{"name":"a"}`).text_at("id")}"
    team = Lab { curator: ann, specialist: ann, path }
    _ = worlds.secretly(owner: ann, outsiders: [bo], () => {
      slide = team.add_stack([[90]])
      expect mark(ann, slide, [0]).status() == 201 and cite(ann, slide, [0]).status() == 201
      team.close()
    })
  })
}

// This fails if a generated request breaks a rule in `State.rules`, panics or gets a 500.
test "no sequence of requests breaks a rule" (seed: request_search.Seed) with scenarios {
  request_search.run(with_server, seed, set_up_customer)
}
