# Notes

## Open questions about the spec
1. **What if a feature is sharp at two depths, with blur between them?** The spec speaks of one
   depth interval for each feature. Here that is the unbroken run of sharp planes around its
   sharpest one, and a plane of that run is kept. The other run is often another grain above or
   below the fossil, so it doesn't stand in. That can keep more planes than "sharp anywhere" would.
2. **Should a slide with no marks keep anything?** The fewest planes for it is none, so the
   proposal removes all that no report cites. The same goes for features that are sharp nowhere.
   The proposal shows both to the curator.
3. **May a specimen be marked after the removal?** Here it can't, since its sharp planes may be gone.
4. **How large is a feature?** Here it lies in one patch. A larger fossil is marked by several
   features, and each of them is kept sharp.

## Rules that must always hold
1. A feature that I marked, and that was sharp in some plane, is still sharp in a plane that's kept.
2. A plane that a report cites is never removed.
3. No image is removed until a curator approves, and then only those that the proposal listed.
4. A proposal that doesn't know about my mark or my report can't be approved.
5. A proposal keeps no more planes than it has to.
6. What the service said that it saved is still there after a crash.
7. Only a project's team can see it or change it.

## Other rules
- A project always has a curator, so the last one can't be removed or demoted.
- A plane can't be replaced or withdrawn. Sending the same one again gets 200.
- Of planes that are equally good, the one with the lowest depth is a feature's peak or a specimen's
  best.
- A report can't be edited or withdrawn.
- Every mark, withdrawal or report in a closed project gives the proposal a new number, even if it
  keeps the same planes.
- After the removal, a feature's clear interval is still the one that was photographed, while best
  planes and sequences come from what was kept. A removed plane's scores stay.
- A member's name can't have an @, since the server can't confirm an email address.
