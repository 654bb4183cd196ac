# Reviews

## 2027-01-07, of 415a47d

### What was tried
All of it was on the built server.

- Odd, blank, repeated and misspelled parameters and bodies, odd paths, and repeats under one
  `idempotency-key`. Paging with the longest names and 100 folders deep, and while emptying.
- 150 random histories of 300 steps, against a model written for this review. They had moves, parts,
  chosen folders and names, tags, searches, erasing and kills. Every outcome and download agreed.
- Eight callers moving, trashing and restoring at once, through four kills. No file was lost.
- Who may remove whom, old sessions after a new password, and a removed member's files.
- Erasing 100,000 files, a folder that holds 2 million folders, and full memory.

Both bugs need memory to be nearly full. None was found in where a restore goes or what it brings back.

### Bug 1: trashing folders uses up all memory, and locks the administrator out
**Input.** Start with `STET_MEMORY=128M`, and make /Docs. Four members make empty folders in it, named
"Report number 000000 for the year" and so on, until one gets 507 (301,442 were made). One member then
trashes them one at a time, with `DELETE /items/:id`.

**Right answer.** Trashing gets 507 once "a small reserve runs out", and members can still sign in and
list (README.md, "When memory is full"). An administrator can still sign in and erase chosen deletions,
with no restart (NOTES.md, rule 10).

**What it did.** No trashing got 507.
- By 50,000 deletions, a member's `POST /login` got 507. By 70,000, the administrator's got 503.
- After 132,301, trashing, signing in, listing and erasing all got 503. The log had `task stopped:
  Memory`, with 119 MB in use.
- After 45 idle seconds, listing worked again. Signing in still got 503, and `DELETE /trash/:id` with
  an administrator's earlier token got 507. A restart brought both back.

It also happened with 200M, even when the store wasn't full to begin with. It depends on what's
trashed. With files in /Docs, or with folders whose paths had about 160 or 1,000 bytes, trashing got
its 507 and the administrator could sign in and erase.

### Bug 2: with a 100 MB limit, nobody can sign in once memory is full
**Input.** Start with `STET_MEMORY=100M`, and make those folders until one gets 507 (253,839 were
made). Trash nothing. The administrator sends `POST /login`.

**Right answer.** 200, by rule 10, and for a member too. README.md gives no least limit, and this one
was never lowered.

**What it did.** Both got 503 `unavailable`, and again 20 s later. Earlier tokens still worked. After a
restart the administrator got in, and the member didn't. In a run that had also trashed folders, the
administrator got 503 even after a restart. With 128M and 200M, both could sign in at this point.

### For the owner to decide
README.md or NOTES.md names each of these, and each was seen.

- **A part can change where the rest of its deletion goes,** though the ticket says that it doesn't.
  /Clients holds Acme and Bolt, and is trashed. Acme is restored with `parent=root&name=Clients`. The
  rest's preview changes from "/Clients" to "/Clients (restored)". Bolt's file would now be restored
  inside what was Acme, among another client's files.
- **A preview ignores a misspelled parameter.** With `?Name=x`, it gives 200 and the usual outcome.
  The restore gets 400, so nothing is misplaced.
- **Erasing holds up the uploads of whoever uploaded those files.** After 100,000 of Ann's were
  erased, her next upload waited 20 s and got 503. The one after that worked.
- **A very large folder can't be put any deeper.** With 2 million folders inside, and room to spare
  in depth, a move gets 422 `over_cpu`. A restore with that `parent` gets 409 `too_deep`, whose message
  blames the limit of 100.
- **A search for "istanbul" doesn't find "İstanbul.txt",** by Unicode's default rules for case.

Also seen, and harmless: one field of a member is called `disabled` by `POST /login`, and `shut` by
`GET /members` and `PUT /me/password`.

## 2027-01-07, second review, of 84fe089

### What was tried
All of it was on the built server, and kept to what the first review left. The code hasn't changed
since then, so its two bugs weren't run again.

- Uploads that are cut short, chunked, compressed or stalled, or are overtaken by a restore or a kill.
  Ranges, download names, and downloads during a restore or an erasing.
- Stored files that are cut short, altered, missing or replaced by a link. None was sent as if whole.
- A damaged journal, failing disk writes, two servers on one folder, and data from the first release.
- One `idempotency-key` with other bytes, from six callers at once and across a restart.
- Searches for every piece of 23 names in several scripts, and 1,004 clashes of long accented names.
- Both quotas on counts at their edges, and erasing 350,000 items through four kills.
- Reading, renaming and making room when memory is full. A changed clock wasn't tried.

Both bugs need memory to be full. Neither loses data or gives a wrong answer.

### Bug 3: when memory is full, a deletion with many folders side by side can't be previewed
**Input.** Start with `STET_MEMORY=200M`. Make 60,000 empty folders directly in /F, named "0", "1" and
so on, and trash /F. Its preview gets 200. Members then make folders elsewhere until one gets 507.
With nothing else running, send `GET /trash/:id/preview` again.

**Right answer.** 200, with the counts. README.md, "When memory is full", says that members can still
preview, and step 1 of making room has the administrator use a preview to see what a deletion holds.

**What it did.** It gave 503, to a member and to the administrator, and again 45 idle seconds later.
So the large deletions, which are the ones worth erasing, can't be counted.
- With 30,000 folders it worked. With 400M, 99,000 failed for a member, and 200,000 for both.
- After a restart the previews worked, until memory was full again.
- Erasing such a deletion still worked. So did restoring one whose preview had been refused.

### Bug 4: when memory is full of deletions with long paths, the trash can't be listed or searched
**Input.** Start with `STET_MEMORY=128M`. In /A, nest 98 folders whose names have 255 bytes. In the
last, members make a folder ("0", "1" and so on) and trash it, until they get 507 (about 2,900
times). With nothing else running, send `GET /trash`, and `GET /trash/search?name=1`.

**Right answer.** 200. The same section says that members can still list and search, with no exception
for long paths, and the administrator needs that list to choose what to erase (NOTES.md, rule 10).

**What it did.** Both gave 503, to a member and to the administrator, and again 40 s later.
- Both worked with `limit=10`. Emptying the whole trash worked too, and made room.
- After a restart the list worked, and the search still didn't.
- With 200M, only the search failed. With 400M and 1G, it failed only with `limit=200`.
- With 128M and paths of 4 KB, only the search with `limit=200` failed. With 1 KB, nothing did.

### For the owner to decide
Each of these was seen.

- **A member who's added again keeps the old count of folders.** Ann made 100,000, and was removed. A
  new "ann" got 403 `over_quota` for her first folder, but could upload a full 250,000 files. That
  suits a forgotten password, and not a new colleague of the same name.
- **A member's 100,001st `idempotency-key` in a day gets 429,** even on a restore, which works without
  one. That's the library's limit, and README.md doesn't give it. An import that sends a key with each
  upload would meet it well before the quota of 250,000 files.
- **A download that has begun runs to its end,** even once its member is removed, or its deletion is
  erased (rules 7 and 13). All of a 200 MB file arrived in both cases.
- **With memory full, a restore to a chosen folder can get 507, though it rebuilds nothing.** It
  happened with 99,000 folders going one level deeper. README.md says only that it "may still work".
- **A journal that's cut short after a kill is taken for an unfinished write.** With half of it gone,
  the server started with 4 of 20 files, and its log spoke only of 189 stray bytes. After a clean stop
  it refused to start. That's the library's way, and README.md says nothing about backups.
