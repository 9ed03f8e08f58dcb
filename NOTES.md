# Notes

## Open questions about the spec
None.

## Rules that must always hold
**What's kept**

1. A feature that I marked, and that was sharp in some plane, stays sharp in a kept plane of its
   clear interval, whatever is uploaded, withdrawn or approved afterwards. If it names a depth, that
   interval is the run around that depth, and the plane there can't be withdrawn. A withdrawal may
   shrink, join or move an interval, and a new threshold may shrink or widen one, but neither takes
   it away.
2. A plane that a report cites is never removed or withdrawn.
3. No image is removed until a curator approves, and then only those that the proposal listed. The
   one exception is a curator's withdrawal from an open project, which removes just that plane.
4. Uploading a plane again never changes its scores, or what its image was when first uploaded.
5. What the service said that it saved is still there after a crash.

**Proposals and approval**

6. A proposal keeps no more planes than it has to, and no single swap raises a slide's total.
7. A proposal can't be approved if it was made before the latest mark, correction, report or
   threshold.
8. An approval removes nothing unless every image that it keeps could be read when it checked, and
   none goes through while memory is too full for a mark.

**Reviewing a specimen**

9. Before and after removal, my specimen's sequence has a frame inside each of its clear intervals.
   If it has any, its best plane and every frame lie inside one of them.

**Who may do what**

10. When there's a join key, nobody gets an account without it.
11. Only a project's team can see it or change it.
12. Only I or a curator can correct or withdraw my mark, and it stays even if I leave the team.
13. Only a curator changes a threshold, and never after approval.

**Room to work**

14. However many planes anyone uploads, my team can still mark, report, close and approve.
15. However many reports specialists file, a project has room for 100 from its curators.

## Other rules
**Accounts**
- A member's name can't have an @, since the server can't confirm an email address.
- One address may send 600 wrong or missing join keys at once, and 600 more each hour. Past that,
  even the right key gets 429. A key that isn't text, or a body that can't be read, is a wrong key.

**Planes**
- Any member of the team may send a kept plane again, which gets 200 whether or not its image was
  lost.
- Nothing remembers a withdrawn plane. So an upload that's sent again afterwards adds it back, and a
  withdrawal that's sent again without its idempotency key takes any new plane at that depth.
- Of planes that are equally sharp, the one with the lowest depth is a run's or a feature's peak.

**Marks and doubts**
- A feature's `depth` that's outside the range of planes' depths gets 409 `no_such_plane`, like any
  other that has no plane. One that doesn't fit in 64 bits gets 400.
- A correction whose body has no `depth` gets 400 before any other refusal, even from an outsider.
- If several features set a slide's highest threshold, its refusal names the earliest marked.
- Correcting or withdrawing marks between two pages of doubts skips and repeats no other doubt. A
  `from` that isn't a cursor, or is another project's, gets the first page.

**Reports**
- The quota of reports goes by all of the project's, whoever filed them, and by the caller's present
  role.

**Proposals and approval**
- A feature counts toward a slide's total once for each time that it's marked.
- A closed project's proposal gets its new number even if it keeps the same planes.
- An approval's refusals for the caller, the stage and the number come first, then its 507 for
  memory, and then `image_lost`.
- Any error in reading a kept image gets `image_lost`, even a temporary one. If nobody has that
  image any more, the project can't be approved while its proposal keeps that plane.

**Retries under an idempotency key**
- A threshold isn't set again, and gets the first reply.
- A correction isn't done again. It gets the specimen as it is now, which is 404 if the mark has
  been withdrawn.
- A close or an approval isn't done again. It gets what `GET P/proposal` gives now, even when memory
  is full, and that's 404 if the project has been reopened.
- Once half of the memory is used, a reply of over 2,000 bytes isn't kept for a retry, which then
  gets 409 `already_done`.

**A full disk or memory**
- The 507 at half of the memory is for a new plane in an open project, and comes before any check of
  its form. Memory is measured, so near that point a plane may be accepted after one was refused.
- When the disk or the memory is full, marks and reports get 507. On a full disk so do corrections,
  thresholds and all uploads, even one that would mend an image. A curator can still change a
  member's role or remove them, withdraw a plane, and close or reopen a small project.
- With no free disk at all, an approval can remove about 1,000 images, and a larger one needs some
  room first.
