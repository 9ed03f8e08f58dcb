// Takes generated slides through a project's stages, and checks what a reviewer is shown of each
// specimen. It goes by what was sent, and calls none of the server's code.
import json { Json }
import server/scenarios { TestClient }
import ./lab { add_specimen_at, cite, new_lab, picture, with_server }

const plane_count = 7

// Three of the four scores are sharp, so most patches have several sharp runs, and ties are common.
table Score | value: Int {
  blurred   | 49
  just      | 50
  sharp     | 51
  sharpest  | 54
}

type Level = Int where 0 <= it < plane_count
type Column = Int where 0 <= it < 4
type Sightings = List<(Column, Level?)> where 1 <= it.size <= 3
type Length = Int where 1 <= it <= plane_count

data Frame { depth: Int, image: Text, sharp: List<Int> }
data Sequence is Json { frames: List<Frame> }

// The depths from which the named plane, or else the peak, can be reached without crossing any
// blur.
fn clear_depths(curve: [Int], named: Int?) -> List<Int> {
  peak = curve.find(curve.max() else panic("it has scores")) else panic("it has its maximum")
  seen = named.map(depth => depth / 100) else peak
  List
    .filled_by(curve.size, at => at)
    .filter(at => curve[min(at, seen)..max(at, seen) + 1].all(score => score >= 50))
    .map(at => at * 100)
}

// A specimen's address, and the scores and clear depths of each of its features.
data Marked { path: Text, curves: List<List<Int>>, intervals: List<List<Int>> }

fn Marked.shown_at(self, depth: Int) -> List<Int> {
  List.filled_by(@intervals.size, i => i).filter(i => @intervals[i].has(depth))
}

fn Marked.is_covered_by(self, depths: [Int]) -> Bool {
  @intervals.all(interval => interval.is_empty() or interval.any(depth => depths.has(depth)))
}

fn Marked.best_of(self, kept: [Int]) -> Int? {
  kept.max_by(depth => (@shown_at(depth).size, @curves.sum(curve => curve[depth / 100]), -depth))
}

// The size of the smallest set of kept planes that has the best one and shows every feature.
fn Marked.fewest_frames(self, kept: [Int], best: Int) -> Int {
  subsets = List.filled_by(
    1 << kept.size,
    mask => List.filled_by(kept.size, i => i).filter(i => (mask >> i) & 1 == 1).map(i => kept[i]),
  )
  enough = subsets.filter(subset => subset.has(best) and @is_covered_by(subset))
  enough.map(subset => subset.size).min() else panic("a plane of each clear interval is kept")
}

fn Marked.check(self, client: TestClient, kept: [Int], length: Int) {
  view = client.get(@path)
  for i, interval in @intervals {
    if interval.is_empty() {
      expect view.json_at("features.{i}.clear") == "null"
    } else {
      expect view.int_at("features.{i}.clear.from") == interval.first()
      expect view.int_at("features.{i}.clear.to") == interval.last()
    }
  }

  frames = json.decode<Sequence>(client.get("{@path}/sequence?frames={length}").body).frames
  depths = frames.map(frame => frame.depth)

  // The harm: a feature is left out of its sequence, or a frame is of some other object.
  expect @is_covered_by(depths)
  if @intervals.any(interval => not interval.is_empty()) {
    expect depths.all(depth => not @shown_at(depth).is_empty())
  }

  best = @best_of(kept) else {
    expect view.json_at("best_depth") == "null" and depths.is_empty()
    return
  }

  expect view.int_at("best_depth") == best and depths.has(best)
  expect client.get("{@path}/best").bytes() == picture(best)
  expect depths == kept.filter(depth => depths.has(depth))
  expect frames.all(frame => frame.sharp == @shown_at(frame.depth))

  useful = kept.count(depth => not @shown_at(depth).is_empty())
  expect depths.size == max(@fewest_frames(kept, best), min(length, useful))
}

test "at every stage, a specimen is shown by the kept planes of its own clear intervals" (
  scores: [[Score; plane_count]; 4],
  specimens: [Sightings; 3],
  cited: List<Level>,
  length: Length,
) with scenarios {
  set_time_limit(2m)
  with_server(() => {
    team = new_lab()
    all_curves = scores.map(curve => curve.map(score => score.value))
    (bo, slide) = (team.specialist, team.add_stack(all_curves))
    marks = specimens.map(sightings => {
      // A feature can't name a plane in which it's blurred, so it then names none.
      spots = sightings.map(((column, level)) => {
        depth = if level is some(at) and all_curves[column][at] >= 50 {
          some(at * 100)
        } else {
          none
        }

        (Int(column), depth)
      })

      path = add_specimen_at(bo, slide, spots)
      curves = spots.map(((column, _)) => all_curves[column])
      intervals = spots.map(((column, depth)) => clear_depths(all_curves[column], depth))
      Marked { path, curves, intervals }
    })

    // Citations keep planes that no mark would, such as another grain's.
    for level in cited.first_items(3) { expect cite(bo, slide, [level * 100]).status() == 201 }

    for marked in marks { marked.check(bo, team.kept(slide), length) }
    expect team.close().status() == 200
    for marked in marks { marked.check(bo, team.kept(slide), length) }
    expect team.approve(1).status() == 200
    for marked in marks { marked.check(bo, team.kept(slide), length) }
  })
}
