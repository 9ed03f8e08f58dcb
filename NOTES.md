# Notes

## Open questions about the spec
1. **Who may sign up, and how much may one account store?** Anyone may, and the quotas are for each
   project, of which an account may create 1,000. Scores stay in memory for good, even once their
   project is archived. One new account filled a 512 MB server in 12 s by uploading 350 MB of them.
   Every team's marks then got 507, and no route frees that memory. The alternatives are sign-up by
   invitation, a quota for each account, and keeping archived scores on disk.
2. **May one team slow down the others' writes?** Closing a large project takes up to about 2 s, and
   so does a report on all of a closed one's slides. A team can repeat those, and each write or
   login by anyone else then waits for one of them. The alternative is a limit on how often it may.
3. **Should joining a team need the member's consent?** Any curator may add anyone by name, and a
   specialist can't leave. So a stranger can fill my list of projects. By removing me again, they
   also make retries of my earlier writes, in any project, get 409 `already_done` in place of the
   first reply. The alternative is an invitation, and a way to leave.
4. **Should a plane that was uploaded by mistake be withdrawable?** It isn't, and images aren't
   decoded. So a broken image with the highest scores can become the only plane that's kept, unless
   a report cites the good ones. The alternative is to let an open project drop an uncited plane.
5. **Should approval wait while marks can't be saved?** It doesn't, since it's what frees a full
   disk. So a curator can remove the planes of a fossil whose mark has just got 507.

## Rules that must always hold
1. A feature that I marked, and that was sharp in some plane, is still sharp in a plane that's kept.
   Only its clear interval counts, since another sharp run is often another grain.
2. A plane that a report cites is never removed.
3. No image is removed until a curator approves, and then only those that the proposal listed.
4. A proposal that doesn't know about my mark or my report can't be approved.
5. A proposal keeps no more planes than it has to.
6. What the service said that it saved is still there after a crash.
7. Only a project's team can see it or change it.
8. Before and after removal, my specimen's sequence has a frame inside each clear interval that the
   service gives for it.
9. If any of its features has a clear interval, its best plane and every frame lie inside one of
   them.
10. My mark stays until I or a curator withdraw it, even if I leave the team.

## Other rules
- A project always has a curator, so the last one can't be removed or demoted.
- An unmarked slide, or a feature that's sharp nowhere, keeps no plane of its own.
- A specimen can't be marked after approval, since its sharp planes may be gone.
- A fossil that's larger than a patch is marked by several features, and each of them is kept sharp.
- A plane can't be replaced or withdrawn. Sending the same one again gets 200.
- Of planes that are equally sharp, the one with the lowest depth is a feature's peak.
- A report can't be edited or withdrawn.
- Every mark, withdrawal or report in a closed project gives the proposal a new number, even if it
  keeps the same planes.
- A close or an approval that's retried under its idempotency key isn't done again. It gets what
  `GET P/proposal` gives now, which is 404 if the project has been reopened.
- When the disk or the memory is full, uploads, marks and reports get 507. A curator can still
  change a member's role or remove them, and close, reopen or approve a small project. With no free
  disk at all, an approval can remove about 1,000 images, and a larger one needs some room first.
- A removed plane's scores stay.
- If none of a specimen's features has a clear interval, its sequence is just its best plane.
- A member's name can't have an @, since the server can't confirm an email address.
