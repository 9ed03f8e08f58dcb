# Reviews

## 2027-01-09, second review, at f7e8f69
**One bug found.** It breaks none of NOTES.md's rules. The first review's six cases are still open.

### The bug
1. **A proposal keeps a barely sharp plane in place of a fossil's best one, and saves nothing by
   it.**
   - Input: a slide of 3 by 1 with a threshold of 50. Upload 0 `[99,10,10]`, 100 `[50,50,10]` and
     200 `[10,99,99]`. Mark a specimen in each column, close, and approve.
   - Right answer: keep 0 and 200, which shows every specimen at 99. Two planes are needed either
     way, and README.md says, under "Only tested", that sharper planes are preferred among equally
     few. Plane 100 is no specimen's best, and has the lowest total score.
   - What it did: it kept 100 and 200, with no doubt listed. Plane 0 now gets 410, and the first
     specimen's best image fell from 99 to 50 for good. With the depths reversed, it also keeps 100.
   - It's common. I made 300 slides of 40 planes, each with 12 specimens of one feature whose scores
     follow a bell curve. On 177, swapping one kept plane would have left some specimen sharper and
     none less sharp. On 56, that gain was 20 or more, on a scale of 100.

### What was tried, on the built server
- A project at its limits (1,000 slides, 19,968 planes and nearly 50,000 specimens) with four shapes
  of scores. Every request finished, but closing took 4.2 s, where README.md says about 2 s.
- SIGKILL and SIGTERM while an approval deleted 18,467 files. The rest went after the restart, and
  every kept image could be read.
- Marks, reports, closes and small approvals during floods of uploads of 1 to 64 MiB, mostly with
  memory half full. None was refused. The uploader's own requests got 500 `unsure`, 503 or 507.
- A disk that's full or fails to write, sync or delete, during an upload, a mark, a withdrawal and
  an approval. Those errors were injected into system calls, and no real disk was filled.
- A missing or linked folder of images, and a journal that's missing or is replaced while in use.
- An upload that took 330 s, uploads overtaken by a removal from the team, a logout or an approval,
  a download overtaken by a withdrawal, ranges, and the same image in two projects.
- Idempotency keys reused on other routes, forms that are cut short or have a field twice, images
  that contain the form's boundary, and very long ids and cursors.

### For the owner to decide, worst first
Each case was seen, and follows from a limit or a rule that README.md or NOTES.md names.

1. **With memory full, a curator can't read the doubts, but can still approve.** With
   `STET_MEMORY=256M`, close a project with a slide of 256 planes of 100 by 100, and one doubt. Have
   another account add marks until it gets 507. The doubts, the specimen, its best plane and its
   sequence then get 503, and still did 15 s later. Approval gets 200, and deletes the doubt's other
   run. The notes warn only of refused writes. Should an approval wait until doubts can be read?
2. **A specialist can use up a project's reports for good.** Filing 1,000 took half a second. Even
   after that member was removed, the curator's report got 409 `over_quota`, and approval deleted
   the plane that it would have cited. A script that retries without a key could do this by mistake.
   Should a curator be able to withdraw a report, or each member have a share of the quota?
3. **A stranger can put a lookalike project in anyone's list.** Create "Well 7", and add a member
   who already has a project of that name. `GET /projects` shows the two alike but for their ids,
   so uploads could go to the stranger's. The member can't leave it (403). The name `аnn`, with a
   Cyrillic first letter, can also sign up beside `ann`. Should a member be able to leave a team?
4. **The server starts without its folder of images,** as after a partial restore. Every image gets
   503, yet `/healthz` says ok and an approval gets 200. This widens the first review's case 1.
   Should it refuse to start?

## 2027-01-09, at a04ba52
**No bug found.** The cases under "For the owner to decide" can hurt a user, but each follows from
a rule or a gap that README.md or NOTES.md names.

### What was tried, on the built server
- 23,000 random requests in 200 projects, six projects at a time and with six kills, against a
  separate model that tries every set of planes. Statuses, intervals, best planes, doubts, proposals
  and images agreed, and the sequences met their rules.
- 400 races of an approval against a mark, a correction, a threshold, a report and a read. Also
  repeats under one idempotency key, rival uploads to one depth, and kills during uploads.
- Strangers, removed members, join keys, cached images, and odd names, numbers, depths and cursors.
- The largest slide with five shapes of scores (at most 0.15 s a request), a project of 19,968
  planes under load (closing took up to 2.6 s), and eight uploads of nearly 64 MiB at once.
- A full memory, damaged images, an earlier build's data, and README.md's example. The server
  refuses to start on a journal that has lost data, or on a folder that another server is using.
- Not tried: a full disk, and closing during a flood of large uploads.

### For the owner to decide, worst first
A plane is given as its depth and its scores, and the threshold starts at 50. Each case was seen.

1. **An approval doesn't check that the images it keeps can be read.** Upload 0 `[90,10]`, 100
   `[60,60]` and 200 `[10,90]`, and mark both columns. Cut short plane 100's file in the data
   folder, as a failing disk or a partial restore might. Its image now gets 503, yet it's listed as
   usual, and uploading it again gets 200 without mending it. Closing keeps just 100, and approving
   gets 200 and deletes 0 and 200, so neither feature has an image left. Deleting or altering the
   file ends the same way. Should the approval be refused, and should the upload mend the file?
2. **A lower threshold can lose a fossil whose depth was named.** Upload 0 `[55]` (the fossil), 100
   `[10]` and 200 `[95]` (debris), and mark the fossil with depth 0. Set the threshold to 10. No
   doubt is listed, and approval keeps just 200. Withdrawing the blurred plane 100 instead also
   loses 0. The specialist did name the depth. Should this be a doubt, or a named plane be kept?
3. **A higher threshold can hide a doubt.** Mark that fossil with no depth, so that it's a doubt
   with two runs. Set the threshold to 60. The doubt is gone, and approval keeps only the debris.
   That's what the ticket asks for, but nothing warns the curator. Should such a doubt stay listed?
4. **One account can stop other teams' work.** With `STET_MEMORY=256M`:
   - A new account's 20,000 marks with long names filled the memory in 5 s. Another team's mark then
     got 507, but its approval went through, and deleted that feature's only sharp plane.
   - It uploaded 5,181 planes of 100 by 100 in 2 s, and approved removing them all. Their scores
     can't be freed by any route, so others' uploads soon got 507, even after a restart.
   - Apart from memory, closing and reopening a full project over and over held up another team's
     marks by up to 1.8 s each. Adding someone to a team and removing them made a retry of their
     mark, in a project of their own, get 409 `already_done`.

   Sign-up is open unless `JOIN_KEY` is set. Should an account have a quota, or the key be required?
5. **Approval goes ahead on doubtful evidence.** It deleted every plane of an unmarked slide, and of
   a slide whose one feature peaked at 49. It also kept a three-byte "JPEG" that scored 91 in place
   of a plane that scored 90. Should a curator have to confirm a slide that keeps nothing?
6. **A lowered threshold can't always be put back** (the open question in NOTES.md). After the
   ticket's case 3, setting 50 again gets 409 `not_sharp`, which the ticket doesn't list. The
   message gives a patch and no specimen, so the curator has to search the slide's marks for it.
