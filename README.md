# Focus stacks

An HTTP store for microscope focus stacks. Specialists upload a slide's planes, each with sharpness
scores for a grid of patches, and mark the fossils that they identify. The service says where each
marked feature is clear, and serves each specimen's best plane and a short focus sequence. When a
project closes, it proposes the fewest planes to keep, and a curator approves removing the rest.

## Running it

    stet build
    tmp/main

It listens on `HOST` and `PORT` (127.0.0.1:8080), and keeps its data in the folder `DATA` (data/).
Anyone who can reach it may sign up, unless you set `JOIN_KEY` to a secret that isn't empty. Signing
up then needs that exact text as `key`, or gets 403 `bad_key`. Existing members log in as before.

**Any account can add you to a project of any name,** without asking, even one that's named like
your own. So tell your projects apart by their ids, and look at `GET P/team` before you upload.

This takes a slide from upload to removal. It needs curl, and any JPEG as plane.jpg.

```sh
field() { sed -E "s/.*\"$1\":\"([^\"]*)\".*/\1/"; }
host=127.0.0.1:8080
token=$(curl -s $host/join --json '{"name":"ann","password":"a long password"}' | field token)
api() { curl -s -w '\n' -H "Authorization: Bearer $token" "$@"; }

project=$host/projects/$(api $host/projects --json '{"name":"Well 7"}' | field id)
slide=$project/slides/$(api $project/slides \
  --json '{"name":"1420 m","columns":2,"rows":1,"threshold":50}' | field id)

api -X PUT $slide/planes/0    -F image=@plane.jpg -F 'scores=[[90,10]]'
api -X PUT $slide/planes/500  -F image=@plane.jpg -F 'scores=[[60,60]]'
api -X PUT $slide/planes/1000 -F image=@plane.jpg -F 'scores=[[10,90]]'

specimen=$slide/specimens/$(api $slide/specimens --json '{"taxon":"Globigerina","features":[
  {"name":"aperture","column":0,"row":0},{"name":"spine","column":1,"row":0}]}' | field id)
api $specimen                    # the aperture is clear from 0 to 500, the spine from 500 to 1000
api $specimen/best -o best.jpg   # the plane at 500

api $project/doubts              # none, since each patch has just one run
api -X POST $project/close       # proposal 1 keeps 500, and removes 0 and 1000
api $project/approve --json '{"proposal":1}'
```

## How it decides
- A plane's **depth** is a whole number of nanometres, and its **scores** are whole numbers from 0
  to 65535, on any scale where higher is sharper. The service trusts them, and doesn't decode
  images.
- A **feature** lies in one patch, counted from column 0 and row 0. It's **sharp** in a plane whose
  score there is at least the slide's threshold.
- A **run** is a whole unbroken stretch of planes in which a patch is sharp, as they were
  photographed, so an approval's removals don't change it. Its **peak** is its sharpest plane.
- A feature may name the `depth` at which it was seen. Its **clear interval** is the run that
  contains that plane, or if it names none, the run with the patch's sharpest plane. A plane
  **shows** the feature only if it lies in that interval. Another run is often another grain, and
  never stands in.
- A mark or a correction gets 409 `no_such_plane` if it names a depth that has no plane, and then
  409 `not_sharp` if a feature isn't sharp in the plane that it names.
- A curator can **withdraw** a plane from an open project. It then counts as never uploaded, so
  clear intervals may shrink, join or move, and its depth can take a new plane. That gets 409
  `plane_cited` if a report cites it, or `plane_needed` if a marked feature names it or is
  sharp in it alone.
- A curator can **correct a slide's threshold** until the project is archived. The slide then
  answers as if it had always had that threshold. That gets 409 `not_sharp` if a marked feature
  would lose its clear interval, by being blurred in the plane that it names, or in every plane. The
  message gives the highest threshold that would be accepted, and the specimen's id, the number and
  the patch of a feature that sets it. To go higher, correct or withdraw that mark first. This can
  also stop you from undoing a lowering that made a faint feature sharp.
- A specimen's **best plane** is the kept plane that shows the most of its features. Ties go to the
  highest total score of all its features, and then to the lowest depth.
- A **sequence** has the best plane and a kept plane that shows each feature that has a clear
  interval, even if that takes more frames than were asked for. Any other frames are spread over the
  kept planes that show some feature.
- A **proposal** keeps each cited plane and a plane from each clear interval, and as few as can do
  that. **A slide with no marks or citations keeps nothing,** so look at each slide's `features` and
  `never_sharp` counts before you approve.
- A slide's **total** is the sum, over its marked features, of each one's highest score in a kept
  plane of its clear interval. Among equally few planes, a proposal takes a set in which no swap of
  one plane for another raises the total. **That isn't always the highest possible total,** which
  may take several swaps at once. The same data always gives the same set. A plan that an earlier
  build stored stays until it's recalculated, which reopening and closing does for every slide.

**Curators: read the doubts before you approve.** A **doubt** is a feature that names no depth, and
whose patch has several runs or none. With several, the sharpest run is taken for the fossil even if
it's debris, and approval may remove every plane of the others. Correct the feature's depth to say
which is meant. Doubts don't stop an approval, and nothing can be corrected after it.

**A depth picks a run, and not a plane.** Grains with no blurred plane between them share a run, so
a depth can't tell them apart, and they aren't listed as a doubt. A proposal may remove the named
plane if it keeps another of that run. Only a citation keeps one exact plane. A lower threshold
can join two grains' runs in this way, and a higher one can split a run and make new doubts.

**A higher threshold can also hide a doubt.** If it blurs all of a faint fossil's run and leaves
the debris, the patch has one run, nothing is listed, and approval keeps just the debris. So read
the doubts and name their depths before you raise a threshold.

**An approval first reads every image that it would keep.** If one can't be read whole, as it was
uploaded, it gets 409 `image_lost` and changes nothing. The message gives that plane's slide and
depth, and the other refusals come first. **Upload the same image and scores again to mend it,**
which works at any stage, gets 200 and changes nothing else. A different image or different scores
get 409 `depth_taken`. Other requests go on during the check, which takes over a second for each
GB that's kept. So give a large approval time. It goes on even if its client hangs up.

A project is `open`, then `closed`, and `archived` once its proposal is approved. A closed project
takes no more slides or planes, but each mark, correction, withdrawn mark, report or threshold
recalculates its proposal under a new number. Only the latest number can be approved. An archived
project takes only reports, and uploads that mend its images.

## Routes
`POST /join` takes `{name, password, key}` and `POST /login` takes `{name, password}`. Each returns
a bearer token that `POST /logout` ends. `GET /healthz` needs none. Below, P is
`/projects/:project`, and S is `P/slides/:slide`.

| Route | What it does |
|-|-|
| `POST /projects` | Creates a project from `{name}`, with the caller as its curator |
| `GET /projects`, `GET P` | Shows the caller's projects |
| `GET P/team` | Lists the team |
| `PUT P/team/:name`, `DELETE P/team/:name` | A curator gives a member a `{role}`, `specialist` or `curator`, or removes them |
| `POST P/slides` | Adds a slide from `{name, columns, rows, threshold}` |
| `GET P/slides`, `GET S` | Shows slides |
| `PUT S/threshold` | A curator corrects the slide's `{threshold}`, from 0 to 65535 |
| `PUT S/planes/:depth` | Uploads a form with `image` (PNG, JPEG or TIFF) and `scores` (a JSON list of rows, as a text field) |
| `DELETE S/planes/:depth` | A curator withdraws a plane, with its image and scores, for good |
| `GET S/planes` | Lists the planes that are kept, and whether each is cited |
| `GET S/planes/:depth/image`, `…/scores` | Sends a plane's image (410 once an approval has removed it) or its scores |
| `POST S/specimens` | Marks `{taxon, features: [{name, column, row, depth}]}`, where `depth` is optional |
| `GET S/specimens`, `GET S/specimens/:id` | Shows specimens, with their best depths, and each feature's `depth` and clear interval |
| `GET S/specimens/:id/best` | Sends the best plane's image |
| `GET S/specimens/:id/sequence?frames=5` | Lists up to 32 frames, with their images' addresses and the features that each shows, as `sharp` |
| `DELETE S/specimens/:id` | Its author or a curator withdraws a mark |
| `PUT S/specimens/:id/features/:n` | Its author or a curator corrects the `{depth}` of feature `n`, counted from 0. Null clears it |
| `GET P/doubts` | Lists the features to check, as `{slide, specimen, feature, runs: [{from, to, peak}]}` |
| `POST P/reports` | Files `{title, cites: [{slide, depth}]}` |
| `GET P/reports`, `GET P/reports/:id` | Shows reports |
| `POST P/close`, `POST P/reopen` | A curator closes the project and gets its proposal, or reopens it |
| `GET P/proposal` | Shows the latest proposal |
| `POST P/approve` | A curator approves `{proposal: number}`, which removes images for good |

Projects, slides, specimens, doubts and reports are listed in pages of `{items, next}`. Pass `next`
as `?from=`, and up to 200 as `?limit=`. An error is `{error, message}`. To retry a POST, a
correction or a threshold safely, send an `idempotency-key` header.

A specialist's report gets 409 `over_quota` once a project has 1,000 reports, and a curator's once
it has 1,100.

A slide may have 100 by 100 patches, 256 planes, and 2,000 specimens of 16 features. A report may
cite 500 planes, and an upload may be 64 MiB. src/quotas.stet has the limits for a project, such as
20,000 planes. Closing a project that's at its limits takes about 2 s, or 8 s with the hardest
scores that were tried, and other writes wait meanwhile. So does a report on all of its slides once
it's closed. One that computes for 30 s is stopped, and saves nothing. A page of a project's doubts
may take 1 s.

## Memory
Images are on disk, and everything else is in memory, including an archived project's scores. The
limit is `STET_MEMORY`, as in `STET_MEMORY=2G`, or else the container's or the machine's memory.

**A new plane gets 507 once the data, plus twice the upload's own size, comes to half of the
limit.** Marks and reports go on until three quarters, or 70% for a member who has 1,000 stored
idempotency keys. Withdrawing planes gives their memory back.

**An approval gets 507 `memory` once the data and the server's code come to 68% of the limit,** and
changes nothing. That's just before a team could no longer mark or check its work. Uploads stop
well short of it. Restart with a higher `STET_MEMORY`, or withdraw marks or planes.

Allow 256 MiB, and for each plane another 2 KiB plus 7 bytes a patch. That's 1 GiB for 11,000 planes
of 100 by 100, which in practice just fit in 512 MiB. Add four times your largest image, and twice
what marks and reports take, which is about 500 bytes for 16 features with short names. While a
flood of large uploads is arriving, a large close or approval may get 503, and can be sent again.

**Curators: approval still works on a full disk, and a mark, correction or report that got 507
protects nothing.** If the disk or the memory has been full, ask your team whether all of theirs
were saved before you approve.

## How it's checked
**Proved of every route,** including any that's added later (src/promises.stet and
src/evidence.stet). After any history of changes:
- A marked feature that has a clear interval has a kept plane in it, and each cited plane is kept.
- A feature that names a depth is sharp in the plane there, and a plane of that run is kept.
- A closed project's proposal is right for its present thresholds, scores, marks and reports. On
  each slide it keeps every cited plane and a plane from every clear interval, no smaller set does
  that, and it lists all the others for removal.

And in each change:
- An image is removed only by withdrawing its plane, or by approving a closed project. An approval
  removes all that the proposal listed, and no others. That's final, and the project's slides,
  scores, marks and proposal then stay fixed.
- Only a curator withdraws a plane, and only from an open project. That plane's image and scores go,
  and nothing else changes. It's never a cited plane, one that a feature names, or the only one in
  which a marked feature is sharp.
- A proposal's number never goes back. It goes up on closing, and whenever a closed project's
  slides, thresholds, scores, marks, reports or proposed planes change.
- A report never changes, and nor does a slide's name or grid. A plane's scores are never replaced,
  and its image only by one with the same SHA-256 and format. An image that an approval removed
  never comes back.
- Only a curator changes a threshold, and never after approval. No other slide changes with it, and
  nor does any plane, mark or report.
- No new threshold or withdrawn plane leaves a marked feature without a clear interval, if it had
  one. The interval may shrink, widen or move.
- Only its team changes a project. Only a curator closes, reopens or approves it, changes its team,
  or corrects or withdraws someone else's mark.
- Marks are corrected or withdrawn one at a time, and never along with a change to the project's
  stage, team, slides, planes or reports. So removing a member, say, can't lose their marks.

**Proved of single functions:**
- The function that carries out an approval accepts it if, and only if, a curator gave the latest
  number of a closed project, and the checks before it found nothing wrong. The route passes it the
  number that was sent.
- Those checks pass only if that number was the latest then too, and each image that the proposal
  leaves gave the hash that was recorded at its upload. They include the check of memory. That it
  refuses whenever a mark would be refused is only tested (test/memory.py).
- The function that withdraws a plane does so if, and only if, a curator asks, the project is open,
  and the plane exists, isn't cited or named, and isn't a marked feature's only sharp one.
- The function that corrects a feature does so if, and only if, its author or a curator asks, the
  project isn't archived, the feature exists, and the specimen would be sharp at each depth that it
  names. It changes that one depth and nothing else.
- The function that sets a threshold does so if, and only if, a curator asks, the project isn't
  archived, the slide exists, and no marked feature would lose its clear interval. The route passes
  it the threshold that was sent, and it saves just that.
- The limit that it finds is the highest threshold that it accepts, and the feature that's found
  with it is marked and would be blurred by any higher one. Wording the message is only tested.
- The function that chooses a slide's planes leaves no swap that raises the total of the features
  that it's given (src/fewest.stet). That it's given each marked feature just once is only tested.
- The check on a new report finds room if, and only if, it's told of fewer than 1,000, or 1,100 for
  a curator.
- A proposal is shown with its stored number, and with each slide's stored `keep` and `remove`.
- Only `POST /join` calls the library's sign-up, and it runs the join key's check first. The
  comparison there matches just the key's exact text, or anything if there's no key. That a wrong
  key is then refused is only tested.
- A route can read the contents of a project's records only for someone on its team. That it doesn't
  tell an outsider which records exist, or how many, is only tested.
- A slide is loaded with all of its stored planes, in order of depth.
- Runs, peaks, clear intervals, best planes and the features that a frame shows are as defined
  above, whichever planes have been removed (src/focus.stet).
- A sequence has only kept planes, in order of depth and none twice. It has the best plane, and a
  frame inside each clear interval of which a plane is kept. If there's any such interval, every
  frame lies inside one (src/sequence.stet).
- A sequence is shorter than was asked only if it has every kept plane that shows a feature, and
  longer only if it can't do with fewer. Any extra frames are spread out by depth. No kept plane
  that shows a feature is farther from the sequence than an extra frame is from its neighbours.

**Where the proofs stop.**
- **"Sharp" and "clear interval" go by the slide's threshold and planes as they are now,** and not
  as they were when the mark was made. After a lower threshold or a withdrawal, the plane that's
  kept may be another grain's, or one that used to count as blurred, even if the mark names a depth.
  To be sure of one plane, cite it in a report.
- **"Kept" means that the service has the image on record, and not that its file can be read.** Only
  an approval reads the files, and one may be lost after it has looked. A withdrawal doesn't, so
  fetch a feature's other planes before you withdraw a good one.
- Scores and marks are taken as they were saved. That a route saves what was sent, and refuses what
  doesn't fit the slide's grid, is only tested.
- The proofs don't say that a request finishes, and they trust Stet's library to sign people in,
  save changes and delete files. They start from an empty store, so they don't cover data that an
  earlier build saved.
- A route that's added later could approve without asking for the proposal's number, or without
  checking the images or the memory. That none does is only tested, on each write to a project that
  isn't an upload (src/main.tests).

**Checked at run time,** on every change and apart from the code that makes proposals
(src/rules.stet). These also cover an earlier build's rows. A change that breaks one isn't saved:
- An approval leaves each marked feature a plane of its clear interval, and a cited plane is never
  removed.
- An image is removed only when a curator approves a proposal that listed it, or withdraws its plane
  from an open project. A withdrawal takes one plane, and never one that a feature names or a marked
  feature's only sharp one.
- A plane's scores never change, and its image is replaced only by the same picture.
- A feature names only a plane in which it's sharp, and only its author or a curator changes a mark.
- Only a curator changes a threshold, and it takes away no marked feature's clear interval.
- A mark, a correction, a report or a new threshold in a closed project gives the proposal a new
  number.
- Only a curator takes a project past 1,000 reports.
- Only its team can change a project, and it always has a curator.

**Only tested:**
- That a valid request is accepted, saves what was sent and gets the right reply, including a
  proposal's counts. src/lifecycle.tests compares generated histories of two slides with a model
  that tries every set of planes.
- Passing a specimen's features to the proved functions, and turning its intervals, best plane and
  frames into replies. src/review.tests compares those with a plain model, at each stage.
- Which features are listed as doubts, their order and their pages. src/lifecycle.tests compares
  those with its model after each step.
- That a slide answers as if its withdrawn planes had never been uploaded, and as if it had always
  had its present threshold.
- The order of the refusals for a mark, a correction, a withdrawal or a threshold, and that a
  correction or a threshold which changes nothing still renumbers the proposal.
- That marks which were saved before features had depths open as they were (test/upgrade.py).
- Reading and hashing an image's file, that others don't wait for it, and mending it by an upload
  (src/image_files.tests and test/lost_images.py).
- That no swap raises the total of a proposal as it's stored and shown, and that the order of the
  marks doesn't change it.
- Reading the join key from the setting and the request, refusing a wrong one, limiting guesses, and
  keeping it out of logs, files and replies.
- That no status, count or refusal tells an outsider of a team's work (src/main.tests).
- Races between reads, marks, corrections, reports, withdrawals, thresholds and approval, and
  surviving crashes and disk faults.
- That uploads give way first when memory fills, and leave room to mark, report, close and approve.
- Getting a full disk's room back, and that what's stored for a retry is about its request's size.

test/largest.py runs the largest slide through the built server, and slow/whole_project.sh the
largest project. test/memory.py fills its memory with planes and with marks, and slow/memory.sh
tries more sizes.
