# Focus stacks

Specialists date rock by its tiny fossils, and photograph each slide at dozens of focus depths. This
HTTP service stores those planes, and finds out which of them are worth keeping.

A team uploads each plane with sharpness scores for a grid of patches, and marks the fossils that it
identifies. The service says where each marked feature is clear, and serves each specimen's best
plane and a short focus sequence. When a project closes, it proposes the fewest planes that keep
every marked feature sharp, and a curator approves removing the rest for good.

## Running it
Build the server and start it:

    stet build
    tmp/main

It listens on `HOST` and `PORT` (127.0.0.1:8080), and keeps its data in the folder `DATA` (data/).
Anyone who can reach it may sign up and use its memory, since an account has no quota of that. To
keep strangers out, set `JOIN_KEY` to a secret that isn't empty. Signing up then needs that exact
text as `key`, and existing members log in as before.

Run this in another terminal to take a slide from upload to removal. It needs curl 7.82 or later,
and a server on which nobody is called ann yet.

```sh
cd "$(mktemp -d)"
printf '\377\330\377' > plane.jpg   # a stand-in, since the service only looks at how a file begins

field() { sed -E "s/.*\"$1\":\"([^\"]*)\".*/\1/"; }
host=127.0.0.1:8080
token=$(curl -s $host/join --json '{"name":"ann","password":"a long password"}' | field token)
api() { curl -s -w '\n' -H "Authorization: Bearer $token" "$@"; }

project=$host/projects/$(api $host/projects --json '{"name":"Well 7"}' | field id)
slide=$project/slides/$(api $project/slides \
  --json '{"name":"1420 m","columns":2,"rows":1,"threshold":50}' | field id)

api -X PUT $slide/planes/0    -F image=@plane.jpg -F 'scores=[[90,10]]'
api -X PUT $slide/planes/500  -F image=@plane.jpg -F 'scores=[[60,60]]'
api -X PUT $slide/planes/1000 -F image=@plane.jpg -F 'scores=[[10,90]]'

specimen=$slide/specimens/$(api $slide/specimens --json '{"taxon":"Globigerina","features":[
  {"name":"aperture","column":0,"row":0},{"name":"spine","column":1,"row":0}]}' | field id)
api $specimen                    # the aperture is clear from 0 to 500, the spine from 500 to 1000
api $specimen/best -o best.jpg   # the plane at 500

api $project/doubts              # none, since each patch has just one run
api -X POST $project/close       # proposal 1 keeps 500, and removes 0 and 1000
api $project/approve --json '{"proposal":1}'
api $slide/planes                # only the plane at 500 is left
```

## How it decides
- A plane's **depth** is a whole number of nanometres. Its **scores** are whole numbers from 0 to
  65535, on any scale where higher is sharper. The service trusts them, and doesn't decode images.
- A **mark** records a specimen and its features. A **feature** lies in one patch, counted from
  column 0 and row 0, so a larger fossil needs several. It's **sharp** in a plane whose score there
  is at least the slide's threshold.
- A **run** is a whole unbroken stretch of planes in which a patch is sharp, as they were
  photographed, so an approval's removals don't change it. Its **peak** is its sharpest plane.
- A feature may name the depth at which it was seen. Its **clear interval** is the run that contains
  that plane, or if it names none, the run with the patch's sharpest plane. A plane **shows** the
  feature only if it lies in that interval, since another run is often another grain.
- A **doubt** is a feature that names no depth, and whose patch has several runs or none.
- A specimen's **best plane** is the kept plane that shows the most of its features. Ties go to the
  highest total score of all its features, and then to the lowest depth.
- A **sequence** lists kept planes in order of depth. It has the best plane and one that shows each
  feature that has a clear interval, even if that takes more frames than were asked for. Any other
  frames are spread by depth over the planes that show some feature, for as long as there are any.
- A **proposal** keeps each plane that a report cites and a plane from each clear interval, and as
  few as can do that.
- A slide's **total** is the sum, over its marked features, of each one's highest score in a kept
  plane of its clear interval. Among equally few planes, a proposal takes a set in which no swap of
  one plane for another raises the total. That isn't always the highest possible total.

A project is `open`, then `closed`, and `archived` once its proposal is approved. A closed project
takes no more slides or planes, but each mark, correction, withdrawn mark, report or threshold
recalculates its proposal under a new number. An archived project takes only reports, and uploads
that mend its images. Its team can change at any stage.

## Before you approve
An approval can't be undone, and no mark can be added or corrected after it. So a curator should go
through this list first.

1. **Read the doubts,** which don't stop an approval. If a patch has several runs, the sharpest is
   taken for the fossil even if it's debris, and every plane of the others may be removed. Correct
   the feature's depth to say which run is meant.
2. **A slide with no marks or citations keeps nothing,** and a feature that's sharp nowhere keeps no
   plane. Look at each slide's `features` and `never_sharp` counts in the proposal.
3. **A depth picks a run, and not a plane.** Grains with no blurred plane between them share a run,
   and aren't listed as a doubt. The named plane may be removed if another of its run is kept. To be
   sure of one exact plane, cite it in a report.
4. **Runs go by the threshold and the planes as they are now,** and not as they were when the mark
   was made. A lower threshold or a withdrawn plane can join two grains' runs. The plane that's kept
   may then be another grain's, or one that used to be blurred, even if the mark names a depth.
5. **A higher threshold can make new doubts, or hide one.** If it blurs all of a faint fossil's run
   and leaves the debris, nothing is listed, and just the debris is kept. So name the doubts' depths
   before you raise a threshold.
6. **A mark, correction or report that got 507 protects nothing,** and approval still works on a
   full disk. If the disk or the memory has been full, ask your team whether all of theirs were
   saved.
7. **A plane that's listed may have lost its file.** An approval reads the images that it keeps, but
   one may be lost after it has looked. A withdrawal reads none, so fetch a feature's other planes
   before you withdraw a good one.
8. **A plan that an earlier build stored stays until it's recalculated.** Reopening and closing the
   project does that for every slide.
9. **Give a large approval time.** Reading its images takes over a second for each GB that's kept.
   Other requests go on meanwhile, and the approval goes on even if its client hangs up.

## Routes
`POST /join` takes `{name, password, key}` and `POST /login` takes `{name, password}`. Each returns
a bearer token that `POST /logout` ends. `GET /healthz` needs none. Below, P is
`/projects/:project`, and S is `P/slides/:slide`.

| Route | What it does |
|-|-|
| `POST /projects` | Creates a project from `{name}`, with the caller as its curator |
| `GET /projects`, `GET P` | Shows the caller's projects |
| `GET P/team` | Lists the team |
| `PUT P/team/:name`, `DELETE P/team/:name` | A curator gives a member a `{role}`, `specialist` or `curator`, or removes them |
| `POST P/slides` | Adds a slide from `{name, columns, rows, threshold}` |
| `GET P/slides`, `GET S` | Shows slides |
| `PUT S/threshold` | A curator changes the slide's `{threshold}`, from 0 to 65535 |
| `PUT S/planes/:depth` | Uploads a form with `image` (PNG, JPEG or TIFF) and `scores` (a JSON list of rows, as a text field) |
| `DELETE S/planes/:depth` | A curator withdraws a plane for good, and its depth can take another |
| `GET S/planes` | Lists the planes that are kept, and whether each is cited |
| `GET S/planes/:depth/image`, `…/scores` | Sends a plane's image or its scores |
| `POST S/specimens` | Marks `{taxon, features: [{name, column, row, depth}]}`, where `depth` is optional |
| `GET S/specimens`, `GET S/specimens/:id` | Shows specimens, with their best depths, and each feature's `depth` and clear interval |
| `GET S/specimens/:id/best` | Sends the best plane's image |
| `GET S/specimens/:id/sequence?frames=5` | Lists up to 32 frames, with their images' addresses and the features that each shows, as `sharp` |
| `DELETE S/specimens/:id` | Its author or a curator withdraws a mark |
| `PUT S/specimens/:id/features/:n` | Its author or a curator corrects the `{depth}` of feature `n`, counted from 0. Null clears it |
| `GET P/doubts` | Lists the features to check, as `{slide, specimen, feature, runs: [{from, to, peak}]}` |
| `POST P/reports` | Files `{title, cites: [{slide, depth}]}` |
| `GET P/reports`, `GET P/reports/:id` | Shows reports |
| `POST P/close`, `POST P/reopen` | A curator closes the project and gets its proposal, or reopens it |
| `GET P/proposal` | Shows the latest proposal |
| `POST P/approve` | A curator approves `{proposal: number}`, which removes images for good |

Projects, slides, specimens, doubts and reports are listed in pages of `{items, next}`. Pass `next`
as `?from=`, and up to 200 as `?limit=`. To retry a POST, a correction or a threshold safely, send
an `idempotency-key` header.

A curator adds and removes members without asking them, so any account can put you in a project
that's named like your own. Tell your projects apart by their ids, and look at the team before you
upload.

An error is `{error, message}`. These are the main ones, and NOTES.md has the finer points.

| Refusal | What it means |
|-|-|
| 403 `bad_key` | Signing up needs the join key. |
| 409 `depth_taken` | The slide has a plane at that depth with a different image or different scores. |
| 409 `no_such_plane` | A mark or a correction names a depth that has no plane, or a report cites one that isn't kept. This comes before `not_sharp`. |
| 409 `not_sharp`, for a mark or a correction | A feature isn't sharp in the plane that it names. |
| 409 `not_sharp`, for a threshold | A marked feature would lose its clear interval, even one that only an earlier lowering gave it. The message gives the highest threshold that would do, and the specimen's id, the number and the patch of a feature that sets it. To go higher, correct or withdraw that mark. |
| 409 `plane_cited`, `plane_needed` | The plane can't be withdrawn, because a report cites it, or a marked feature names it or is sharp in it alone. |
| 409 `stale_proposal` | That isn't the latest proposal's number. |
| 409 `image_lost` | An image that the approval would keep can't be read whole, as it was uploaded. The message gives its slide and depth. Upload the same image and scores again to mend it, at any stage. |
| 409 `over_quota`, 507 `memory` | One of the limits below has been reached. |
| 410 `removed` | An approval removed the plane's image. Its scores stay. |

## Limits
A slide may have 100 by 100 patches, 256 planes, and 2,000 specimens of 16 features. A report may
cite 500 planes, and an upload may be 64 MiB. src/quotas.stet has the limits for a project, such as
20,000 planes.

Closing a project that's at its limits takes about 2 s, or 8 s with the hardest scores that were
tried, and other writes wait meanwhile. So does a report on all of its slides once it's closed. One
that computes for 30 s is stopped, and saves nothing. A page of a project's doubts may take 1 s.

Images are on disk, and everything else is in memory, including an archived project's scores. The
limit is `STET_MEMORY`, as in `STET_MEMORY=2G`, or else the container's or the machine's memory.
As it fills, requests get 507 in this order. To make room, restart with a higher limit, or withdraw
marks or planes.

1. A new plane is refused once the data, plus twice the upload's size, comes to half of the limit.
2. An approval is refused once the data and the server's code come to 68%.
3. Marks and reports are refused from 75%, or from 70% for a member who has 1,000 stored idempotency
   keys.

Allow 256 MiB, and for each plane another 2 KiB plus 7 bytes a patch. That's 1 GiB for 11,000 planes
of 100 by 100, which in practice just fit in 512 MiB. Add four times your largest image, and twice
what marks and reports take, which is about 500 bytes for 16 features with short names. While a
flood of large uploads is arriving, a large close or approval may get 503, and can be sent again.

## How it's checked
`stet prove --thorough` checks the proofs, and `stet test --thorough --scripts` runs the tests. Each
rule below is followed by how it's checked:

- **Proved** means that no route can break it after any history of changes, including a route that's
  added later (src/promises.stet and src/evidence.stet).
- **Proved of a function** means that the function which does the job is right. Calling it with the
  right inputs and turning its answer into a reply are only tested, unless the rule says more.
- **Guarded** means that separate code checks each change as it runs, and doesn't save one that
  breaks the rule (src/rules.stet). That also covers rows which an earlier build saved.
- **Only tested** means that it's neither proved nor guarded.

### What's kept
- A marked feature that has a clear interval has a kept plane in it. No new threshold or withdrawn
  plane takes that interval away, though it may shrink, widen or move. **Proved and guarded.**
- A feature that names a depth is sharp in the plane there, which can't be withdrawn. **Proved and
  guarded.**
- A report is never edited or removed, and each plane that it cites is kept. **Proved and guarded.**
- An image is removed only by approving a proposal that listed it, or by withdrawing that one plane
  from an open project. **Proved and guarded.**
- A slide's name and grid never change, and a plane's scores are never replaced. Its image is
  replaced only by one with the same SHA-256 and format, and never comes back once an approval has
  removed it. **Proved and guarded.**
- A withdrawal changes nothing but its plane, and a threshold changes no other slide and no plane,
  mark or report. Marks are corrected or withdrawn one at a time, and never along with a change to
  the stage, team, slides, planes or reports, so removing a member can't lose their marks.
  **Proved.**
- What the service said that it saved survives crashes, disk faults and requests that race. **Only
  tested.**

### Proposals and approval
- A closed project's proposal is as defined above for its present thresholds, scores, marks and
  reports. It lists all the other planes for removal, and an approval removes them all. **Proved.**
- No single swap raises a slide's total. **Proved of a function** (src/fewest.stet). That it's given
  each marked feature just once, and that the same data gives the same planes, is only tested.
- A proposal's number never goes back. It goes up on closing, and whenever a closed project's
  slides, thresholds, scores, marks, reports or proposed planes change. **Proved and guarded.** That
  it also goes up for a correction or a threshold which changes nothing is only tested.
- A proposal is shown with its stored number, and each slide's stored `keep` and `remove`. **Proved
  of a function.** Its counts are only tested.
- An approval is accepted if, and only if, a curator gave the latest number of a closed project, and
  the checks beforehand found nothing wrong. Those pass only if the memory was checked, and each
  image to be kept gave the hash that was recorded at its upload. **Proved of a function,** and so
  is that the route passes it the number that was sent. That no other route skips the number or
  these checks is only tested, on each write to a project that isn't an upload.
- A lost or damaged file is noticed without holding up other requests, and an upload mends it.
  **Only tested.** Reading an image's file relies on server/blobs, which isn't part of this Stet
  kit. It works today, but if a later kit drops it, src/image_files.stet needs another way to read.
- An approval is final, and the project's slides, thresholds, scores, marks and proposal then stay
  fixed. **Proved and guarded.**

### Reviewing and changing a slide
- Runs, peaks, clear intervals, best planes, sequences and the features that a frame shows are as
  defined above, whichever planes have been removed. If a specimen can be shown at all, its best
  plane and every frame show it. **Proved of a function** (src/focus.stet and src/sequence.stet),
  and so is that a slide is loaded with all of its planes, in order of depth.
- Doubts are listed as defined above. **Only tested.**
- A plane's withdrawal, a correction or a threshold is accepted if, and only if, the right person
  asks at the right stage, what it's for exists, and none of its 409s above applies. A correction
  changes just its one depth. **Proved of a function.**
- The threshold that was sent is the one that's saved, and a refusal finds the right limit and
  feature. **Proved of a function,** though wording the message is only tested.
- A slide answers as if its withdrawn planes had never been uploaded, and as if it had always had
  its present threshold. **Only tested.**
- Any other valid request is accepted and saves what was sent, and an invalid one gets the first
  refusal that applies. **Only tested.**

### Who may do what
- Only its team changes a project. Only a curator closes, reopens or approves it, changes its team
  or a threshold, withdraws a plane, or corrects or withdraws someone else's mark. **Proved and
  guarded.**
- A project always has a curator, so the last one can't be removed or demoted. **Guarded.**
- A route can read the contents of a project's records only for someone on its team. **Proved of a
  function,** through which every route has to read. That no status, count or refusal tells an
  outsider which records exist is only tested.
- The join key matches just its exact text, and anything matches if there's no key. **Proved of a
  function,** and so is that only `POST /join` signs anyone up, after the key's check. Reading the
  key, refusing a wrong one, limiting guesses, and keeping it out of logs, files and replies are
  only tested.

### Room to work
- A specialist may file a report until a project has 1,000, and a curator until it has 1,100.
  **Proved of a function,** and the limit of 1,000 is also guarded.
- As memory fills, uploads give way first, and leave room to mark, report, close and approve. Once
  it's too full for a mark, no approval goes through. **Only tested.**
- A curator can get a full disk's room back, and what's stored for a retry is about the size of its
  request. **Only tested.**
- Marks that were saved before features had depths open as they were. **Only tested.**

### Where the proofs stop
In the proofs, a plane is "kept" if the service has its image on record, whether or not its file can
be read. They take scores and marks as they were saved, and go by a slide's present threshold and
planes. They don't say that a request finishes, and they trust Stet's library to sign people in,
save changes and delete files. They start from an empty store, so they don't cover data that an
earlier build saved.

Among the tests, src/lifecycle.tests and src/review.tests compare generated histories with plain
models that try every set of planes, and src/main.tests tries every route. The scripts in test/ run
the built server with the largest slide, a full memory, lost images and an earlier build's data.
Those in slow/ try the largest project and more sizes of plane, and have to be run by hand.
