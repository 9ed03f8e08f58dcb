// Approvals and uploads, when images' files have been lost or damaged.
import server/scenarios { kill, start }
import ./lab {
  Damage, Lab, id_of, is_refused, mark, new_lab, picture, put_form, put_plane, spoil, summary,
  with_server,
}

// Adds a slide with planes at 0, 100 and 200, whose two specimens are both sharp only at 100.
fn add_shared_middle(team: Lab) -> Text {
  slide = team.add_stack([[90, 60, 10], [10, 60, 90]])
  for column in [0, 1] { _ = mark(team.curator, slide, [column]) }
  slide
}

test "an approval that would keep a lost image is refused, until that plane is uploaded again"
    with scenarios {
  with_server(() => {
    team = new_lab()
    (ann, slide) = (team.curator, add_shared_middle(team))
    expect summary(team.close()) == "1 [100]"
    spoil(picture(100), each(Damage.all))

    refused = team.approve(1)
    expect is_refused(refused, 409, "image_lost")
    expect refused.text_at("message").contains("depth 100 of slide {id_of(slide)}")
    expect ann.get(team.path).text_at("stage") == "closed"
    expect team.can_see(slide, 0) and team.can_see(slide, 200)

    other_image = put_form(ann, "{slide}/planes/100", "[[60,60]]", picture(101))
    expect is_refused(other_image, 409, "depth_taken")
    expect is_refused(put_plane(ann, slide, 100, [60, 61]), 409, "depth_taken")
    expect not team.can_see(slide, 100)

    expect put_plane(ann, slide, 100, [60, 60]).status() == 200
    expect team.can_see(slide, 100) and summary(team.proposal()) == "1 [100]"
    expect team.approve(1).status() == 200 and team.can_see(slide, 100)
  })
}

test "a lost image that isn't kept stops nothing, and a kept one can be mended after approval"
    with scenarios {
  with_server(() => {
    team = new_lab()
    (ann, slide) = (team.curator, add_shared_middle(team))
    _ = team.close()
    spoil(picture(0), :deleted)
    expect team.approve(1).status() == 200

    spoil(picture(100), :cut_short)
    expect put_plane(ann, slide, 100, [60, 60]).status() == 200
    expect team.can_see(slide, 100)
    kill()
    start([])
    expect team.can_see(slide, 100)

    expect is_refused(put_plane(ann, slide, 0, [90, 10]), 409, "project_archived")
    expect ann.get("{slide}/planes/0/image").status() == 410
  })
}
