// Helpers for the scenes, which run the real server on a simulated network, disk and clock. A
// `project`, a `slide` or a `specimen` here is its address, as in "/projects/p/slides/s".
import json
import multipart
import server/scenarios { Reply, TestClient, anonymous, as_user }
import ./main

pub fn with_server(scene: fn()) { scenarios.run(main.main, scene) }

pub fn sign_up(name: Str) -> TestClient {
  as_user(name).with_login(anonymous().post("/join", "name={name}&password={name}+password", :form))
}

// A project with its curator and one specialist. `path` is the project's address.
pub data Lab { curator: TestClient, specialist: TestClient, path: Text }

pub fn new_lab(name: Str = "ann") -> Lab { add_project(sign_up(name), sign_up("{name}2")) }

pub fn add_project(take curator: TestClient, take specialist: TestClient) -> Lab {
  created = curator.post("/projects", json.object().put("name", "{curator.name}'s well").finish())
  path = "/projects/{created.text_at("id")}"
  expect curator.put("{path}/team/{specialist.name}", `{"role":"specialist"}`).status() == 200
  Lab { curator, specialist, path }
}

// Adds a slide that has no planes, and returns its address.
pub fn Lab.add_slide(self, columns: Int, rows: Int = 1, threshold: Int = 50) -> Text {
  grid = json.object().put("columns", columns).put("rows", rows)
  body = grid.put("name", "{@curator.name}'s slide").put("threshold", threshold)
  reply = @specialist.post("{@path}/slides", body.finish())
  "{@path}/slides/{reply.text_at("id")}"
}

// Bytes that pass for a JPEG, and differ for each depth.
pub fn picture(depth: Int) -> List<u8> { concat([[0xff, 0xd8, 0xff], "plane {depth}"]) }

pub fn put_form(client: TestClient, path: Str, scores: Str, image: [u8]) -> Reply {
  form = multipart.encode([:field("scores", scores), :file("image", "plane", "", image)])
  client.with_header("content-type", form.content_type).call_with_bytes("PUT", path, form.body)
}

pub fn put_plane(client: TestClient, slide: Str, depth: Int, scores: List<Int>) -> Reply {
  put_form(client, "{slide}/planes/{depth}", "[{json.encode(scores)}]", picture(depth))
}

// Adds a slide of one row, with planes at depths 0, 100, 200 and so on. Each list is one patch's
// scores, which are sharp from 50.
pub fn Lab.add_stack(self, curves: List<List<Int>>) -> Text {
  slide = @add_slide(columns: curves.size)
  for at in 0..curves[0].size {
    expect put_plane(@specialist, slide, at * 100, curves.map(curve => curve[at])).status() == 201
  }

  slide
}

// The same, with a specimen of one feature marked in each column.
pub fn Lab.add_marked_stack(self, curves: List<List<Int>>) -> Text {
  slide = @add_stack(curves)
  for column in 0..curves.size { expect mark(@specialist, slide, [column]).status() == 201 }
  slide
}

// One patch's scores, for `add_stack`. It's sharp from 0 to 100, and sharper from 300 to 400.
pub const two_grains: List<Int> = [50, 70, 10, 95, 55]

// Two patches' scores. Each is sharpest at its own end, and only at 100 are both sharp.
pub const shared_middle: List<List<Int>> = [[90, 60, 10], [10, 60, 90]]

pub fn withdraw_plane(client: TestClient, slide: Str, depth: Int) -> Reply {
  client.delete("{slide}/planes/{depth}")
}

pub fn put_threshold(client: TestClient, slide: Str, threshold: Int) -> Reply {
  client.put("{slide}/threshold", json.object().put("threshold", threshold).finish())
}

// A feature, as a mark sends it.
pub data Spot is json.Json { name: Text = "spine", column: Int, row: Int, depth: Int? }

pub fn mark_spots(client: TestClient, slide: Str, features: List<Spot>) -> Reply {
  body = json.object().put("taxon", "{client.name}'s fossil").put("features", features)
  client.post("{slide}/specimens", body.finish())
}

// Marks a specimen that has a feature in each of these columns of the first row.
pub fn mark(client: TestClient, slide: Str, columns: List<Int>) -> Reply {
  mark_at(client, slide, columns.map<(Int, Int?)>(column => (column, none)))
}

// The same, with each feature given as its column and the depth that it names.
pub fn mark_at(client: TestClient, slide: Str, spots: List<(Int, Int?)>) -> Reply {
  mark_spots(client, slide, spots.map(((column, depth)) => Spot { column, row: 0, depth }))
}

pub fn specimen_address(slide: Str, id: Str) -> Text { "{slide}/specimens/{id}" }

// These two mark a specimen as `mark` and `mark_at` do, and return its address.
pub fn add_specimen(client: TestClient, slide: Str, columns: List<Int>) -> Text {
  specimen_address(slide, mark(client, slide, columns).text_at("id"))
}

pub fn add_specimen_at(client: TestClient, slide: Str, spots: List<(Int, Int?)>) -> Text {
  specimen_address(slide, mark_at(client, slide, spots).text_at("id"))
}

pub fn correct(client: TestClient, specimen: Str, position: Int, depth: Int?) -> Reply {
  sent = if depth is some(named) { "{named}" } else { "null" }
  client.put("{specimen}/features/{position}", "\{\"depth\":{sent}}")
}

data Cited is json.Json { slide: Text, depth: Int }

// The id at the end of an address, such as a slide's or a specimen's.
pub fn id_of(address: Str) -> Text { address.cut_last('/').1 else panic("an address has a slash") }

// Files a report that cites these planes, each given as its slide's address and its depth.
pub fn report(client: TestClient, project: Str, planes: List<(Text, Int)>) -> Reply {
  cites = planes.map(((slide, depth)) => Cited { slide: id_of(slide), depth })
  body = json.object().put("title", "{client.name}'s report").put("cites", cites)
  client.post("{project}/reports", body.finish())
}

// Files a report that cites these depths of the slide.
pub fn cite(client: TestClient, slide: Str, depths: List<Int>) -> Reply {
  report(client, slide.cut_text("/slides/").0, depths.map(depth => (copy slide, depth)))
}

pub fn Lab.close(self) -> Reply { @curator.post("{@path}/close", "") }

pub fn Lab.reopen(self) -> Reply { @curator.post("{@path}/reopen", "") }

pub fn Lab.proposal(self) -> Reply { @specialist.get("{@path}/proposal") }

// The proposal's number, and what it keeps of the first slide.
pub fn summary(proposal: Reply) -> Text {
  "{proposal.int_at("number")} {proposal.json_at("slides.0.keep")}"
}

pub fn Lab.approve(self, number: Int) -> Reply {
  @curator.post("{@path}/approve", json.object().put("proposal", number).finish())
}

// The depths whose images are listed.
pub fn Lab.kept(self, slide: Str) -> List<Int> {
  planes = @specialist.get("{slide}/planes")
  List.filled_by(planes.int_at("items.size"), i => planes.int_at("items.{i}.depth"))
}

pub fn is_refused(reply: Reply, status: Int, code: Str) -> Bool {
  reply.status() == status and reply.text_at("error") == code
}

// Whether a threshold was refused, with the highest that would do and a feature that sets it.
pub fn is_held_to(
  reply: Reply,
  highest: Int,
  specimen_id: Str,
  feature: Int,
  column: Int,
  row: Int = 0,
) -> Bool {
  is_refused(reply, 409, "not_sharp")
    and reply.contains("at most {highest},")
    and reply.contains("feature {feature} of specimen {specimen_id}")
    and reply.contains("column {column}, row {row} ")
}

// The bytes that the store holds in order to answer repeats of an idempotency key.
pub fn bytes_held_for_repeats() -> Int {
  scenarios.stored_rows("kit_keys_used").sum(row => row.value.size)
}

// Adds empty slides with long names, so that the project's proposal is over 10 KB.
pub fn Lab.add_long_named_slides(self) {
  body = json.object().put("name", "a".repeat(400)).put("columns", 1).put("rows", 1)
  slide = body.put("threshold", 50).finish()
  for _ in 0..25 {
    expect @specialist.post("{@path}/slides", slide).status() == 201
  }
}

// Something else takes all of the disk's free space. Removing a file still gives its room back.
pub fn fill_disk() {
  scenarios.main_host().edit_disk(disk => { disk.free_bytes = 0 })
}

// The ways in which a failing disk or a partial restore can spoil an image's file.
pub type Damage = cut_short | emptied | altered | deleted

// The path and the contents of each stored file that has this image.
pub fn files_of(image: [u8]) -> List<(Text, List<u8>)> {
  scenarios.main_host().edit_disk(disk => {
    disk.files.map((path, bytes) => (path, bytes)).filter(((_, bytes)) => bytes.starts_with(image))
  })
}

pub fn spoil(image: [u8], damage: Damage) {
  for (path, bytes) in files_of(image) {
    last = image.size - 1
    match damage {
      :cut_short => scenarios.write_file(path, bytes[..last])
      :emptied => scenarios.write_file(path, [])
      :altered => scenarios.write_file(path, concat([bytes[..last], "?", bytes[last + 1..]]))
      :deleted => scenarios.remove_file(path)
    }
  }
}

pub fn swap_files(one: [u8], other: [u8]) {
  (ones, others) = (files_of(one), files_of(other))
  for (path, _) in ones { scenarios.write_file(path, others[0].1) }
  for (path, _) in others { scenarios.write_file(path, ones[0].1) }
}

// Whether the plane's image can be fetched, and is `picture(depth)`.
pub fn Lab.can_see(self, slide: Str, depth: Int) -> Bool {
  reply = @specialist.get("{slide}/planes/{depth}/image")
  reply.end is :status(200) and reply.bytes() == picture(depth)
}
