# Notes

## Open questions about the spec
None.

## Rules that must always hold
1. A feature that I marked, and that was sharp in some plane, is still sharp in a plane that's kept.
   Only its clear interval counts, since another sharp run is often another grain.
2. A plane that a report cites is never removed.
3. No image is removed until a curator approves, and then only those that the proposal listed.
4. A proposal that doesn't know about my mark or my report can't be approved.
5. A proposal keeps no more planes than it has to.
6. What the service said that it saved is still there after a crash.
7. Only a project's team can see it or change it.
8. Before and after removal, my specimen's sequence has a frame inside each clear interval that the
   service gives for it.
9. If any of its features has a clear interval, its best plane and every frame lie inside one of
   them.
10. My mark stays until I or a curator withdraw it, even if I leave the team.

## Other rules
- A project always has a curator, so the last one can't be removed or demoted.
- An unmarked slide, or a feature that's sharp nowhere, keeps no plane of its own.
- A specimen can't be marked after approval, since its sharp planes may be gone.
- A fossil that's larger than a patch is marked by several features, and each of them is kept sharp.
- A plane can't be replaced or withdrawn. Sending the same one again gets 200.
- Of planes that are equally sharp, the one with the lowest depth is a feature's peak.
- A report can't be edited or withdrawn.
- Every mark, withdrawal or report in a closed project gives the proposal a new number, even if it
  keeps the same planes.
- A close or an approval that's retried under its idempotency key isn't done again. It gets what
  `GET P/proposal` gives now, which is 404 if the project has been reopened.
- When the disk or the memory is full, uploads, marks and reports get 507. A curator can still
  close, reopen and approve a project, and change a member's role or remove them.
- A removed plane's scores stay.
- If none of a specimen's features has a clear interval, its sequence is just its best plane.
- A member's name can't have an @, since the server can't confirm an email address.
