import server/scenarios
import ./lab { new_lab, with_server }

test "a slide is saved with its grid and its threshold" with scenarios {
  with_server(() => {
    team = new_lab()
    slide = team.curator.get(team.add_slide(columns: 3))
    expect slide.int_at("columns") == 3 and slide.int_at("rows") == 1
    expect slide.int_at("threshold") == 50
    expect team.curator.get("{team.path}/slides").json_at("items.0") == slide.body
    expect team.curator.get("{team.path}/slides/unknown").status() == 404
  })
}

test "a grid or a threshold that's out of range is refused" with scenarios {
  with_server(() => {
    team = new_lab()
    for (columns, threshold) in [(0, 50), (101, 50), (1, -1), (1, 65_536)] {
      body = json.object()
        .put("name", "a")
        .put("columns", columns)
        .put("rows", 1)
        .put("threshold", threshold)
      expect team.curator.post("{team.path}/slides", body.finish()).status() == 400
    }
  })
}
