# Notes

## Open questions about the spec
None.

## Rules that must always hold
1. A feature that I marked, and that was sharp in some plane, is still sharp in a plane that's kept.
   Only its clear interval counts, since another sharp run is often another grain. A withdrawn plane
   counts as never uploaded, so withdrawing one may shrink, join or move clear intervals. A new
   threshold may shrink or widen one, but never takes it away.
2. A plane that a report cites is never removed.
3. No image is removed until a curator approves, and then only those that the proposal listed. The
   one exception is a plane that a curator withdraws from an open project.
4. A proposal that doesn't know about my mark, my correction or my report can't be approved. Nor
   can one that was made before a threshold changed.
5. A proposal keeps no more planes than it has to, and no single swap raises a slide's total.
6. What the service said that it saved is still there after a crash.
7. Only a project's team can see it or change it.
8. Before and after removal, my specimen's sequence has a frame inside each clear interval that the
   service gives for it.
9. If any of its features has a clear interval, its best plane and every frame lie inside one of
   them.
10. My mark stays until I or a curator withdraw it, even if I leave the team.
11. Withdrawing a plane removes just that plane, never one that's cited or that a feature names, and
    never the only one in which a marked feature is sharp.
12. However many planes anyone uploads, my team can still mark, report, close and approve.
13. When there's a join key, nobody gets an account without it.
14. If my feature names a depth, a plane of the run around that depth is kept, whatever is uploaded,
    withdrawn or approved afterwards. That run is its clear interval.
15. Only I or a curator can correct my mark.
16. Only a curator changes a threshold, and never after approval.
17. An approval removes nothing unless every image that it keeps could be read when it checked.
18. Uploading a plane again never changes its scores, or what its image was when first uploaded.
19. While memory is too full for a mark, no approval goes through.
20. However many reports specialists file, a project has room for 100 from its curators.

## Other rules
- A project always has a curator, so the last one can't be removed or demoted.
- An unmarked slide, or a feature that's sharp nowhere, keeps no plane of its own.
- A specimen can't be marked after approval, since its sharp planes may be gone.
- A fossil that's larger than a patch is marked by several features, and each of them is kept sharp.
- Any member of the team may send a kept plane again, which gets 200 whether or not its image was
  lost. On a full disk that gets 507, like any upload.
- Any error in reading a kept image gets `image_lost`, even a temporary one. If nobody has that
  image any more, the project can't be approved while its proposal keeps that plane.
- Only an approval reads the images that stay. Withdrawing a plane and citing one go by the records.
- Nothing remembers a withdrawn plane. So an upload that's sent again afterwards adds it back, and a
  withdrawal that's sent again without its idempotency key takes any new plane at that depth.
- Of planes that are equally sharp, the one with the lowest depth is a run's or a feature's peak.
- A feature's `depth` that's outside the range of planes' depths gets 409 `no_such_plane`, like any
  other that has no plane. One that doesn't fit in 64 bits gets 400.
- A correction whose body has no `depth` gets 400 before any other refusal, even from an outsider.
- A correction that's retried under its idempotency key isn't done again. It gets the specimen as it
  is now, which is 404 if the mark has been withdrawn.
- Correcting or withdrawing marks between two pages of doubts skips and repeats no other doubt. A
  `from` that isn't a cursor, or is another project's, gets the first page.
- A feature counts toward a slide's total once for each time that it's marked.
- A report can't be edited or withdrawn. Its quota goes by all of the project's reports, whoever
  filed them, and by the caller's present role.
- Every mark, correction, withdrawn mark, report or threshold that a closed project accepts gives
  the proposal a new number, even if it keeps the same planes.
- If several features set a slide's highest threshold, its refusal names the earliest marked.
- A threshold that's retried under its idempotency key isn't set again, and gets the first reply.
- A close or an approval that's retried under its idempotency key isn't done again. It gets what
  `GET P/proposal` gives now, which is 404 if the project has been reopened.
- The 507 at half of the memory is for a new plane in an open project, and comes before any check of
  its form. Memory is measured, so near that point a plane may be accepted after one was refused.
- Once half of the memory is used, a reply of over 2,000 bytes isn't kept for a retry, which then
  gets 409 `already_done`.
- When the disk or the memory is full, marks and reports get 507 too, and on a full disk so does a
  threshold. A curator can still change a member's role or remove them, withdraw a plane, and close
  or reopen a small project.
- Approval works on a full disk, where marks and corrections get 507 and so protect nothing. With no
  free disk at all, it can remove about 1,000 images, and a larger one needs some room first.
- An approval's 507 for memory comes after its refusals for the caller, the stage and the number,
  and before `image_lost`. A retry of one that was done still gets the proposal.
- There's no quota for an account.
- The scores of a plane that an approval removed stay, and an archived project's stay in memory.
- A large close or report may make other writes wait.
- A curator adds and removes members without their consent.
- If none of a specimen's features has a clear interval, its sequence is just its best plane.
- A member's name can't have an @, since the server can't confirm an email address.
- One address may send 600 wrong or missing join keys at once, and 600 more each hour. Past that,
  even the right key gets 429. A key that isn't text, or a body that can't be read, is a wrong key.
