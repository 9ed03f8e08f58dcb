// Plays generated histories of one slide through the routes, and checks what its users rely on. It
// goes by what was sent and acknowledged, and calls none of the server's code.
import server/scenarios
import ./lab { cite, mark, new_lab, picture, put_plane, with_server }

type Level = Int where 0 <= it < 5
type Column = Int where 0 <= it < 3

// Scores lie on either side of the threshold of 50.
type Score = Int where 48 <= it <= 52

type Step =
  | upload(Level, [Score; 3])
  | mark(Column)
  | cite(Level)
  | close
  | reopen
  | approve_last_read

test "whatever the order, sharp features and cited planes survive" (
  first: [[Score; 3]; 3],
  steps: List<Step>,
) with scenarios {
  set_time_limit(2m)
  with_server(() => {
    team = new_lab()
    (bo, slide) = (team.specialist, team.add_slide(columns: 3))
    var planes = Map<Int, [Score; 3]>(), marked = Set<Int>(), cited = Set<Int>()
    var last_read = 0, is_archived = false

    // Each history begins with some planes, and ends with an approval if it hasn't had one.
    var history = List.filled_by(3, i => Step.upload(Level(i * 2), first[i]))
    history.extend(steps.first_items(20))
    history.extend([:reopen, :close, :approve_last_read])
    for step in history {
      match step {
        :upload(depth, scores) => if put_plane(bo, slide, depth, scores.map(score => Int(score)))
              .status()
            == 201 {
          planes[depth] = scores
        }
        :mark(column) => if mark(bo, slide, [column]).status() == 201 { marked.add(column) }
        :cite(depth) => if cite(bo, slide, [depth]).status() == 201 { cited.add(depth) }
        :close => if team.close().status() == 200 { last_read = team.proposal().int_at("number") }
        :reopen => _ = team.curator.post("{team.path}/reopen", "")
        :approve_last_read => if team.approve(last_read).status() == 200 { is_archived = true }
      }

      if not is_archived { expect team.kept(slide).size == planes.size }
    }

    expect is_archived
    kept = planes.keys()
      .filter(depth => bo.get("{slide}/planes/{depth}/image").bytes() == picture(depth))
    expect cited.all(depth => kept.has(depth))
    expect kept.size <= cited.size + marked.size
    for column in marked {
      sharp = planes.keys().filter(depth => planes[depth][column] >= 50)
      expect sharp.is_empty() or sharp.any(depth => kept.has(depth))
    }
  })
}
