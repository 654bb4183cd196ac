# Reviews

## 2027-01-07, of 415a47d

### What was tried
All of it was on the built server.

- Odd, blank, repeated and misspelled parameters and bodies, odd paths, and repeats under one
  `idempotency-key`. Paging with the longest names and 100 folders deep, and while emptying.
- 150 random histories of 300 steps, against a model written for this review. They had moves, parts,
  chosen folders and names, tags, searches, erasing and kills. Every outcome and download agreed.
- Eight callers moving, trashing and restoring at once, through four kills. No file was lost.
- Who may remove whom, old sessions after a new password, and a removed member's files.
- Erasing 100,000 files, a folder that holds 2 million folders, and full memory.

Both bugs need memory to be nearly full. None was found in where a restore goes or what it brings back.

### Bug 1: trashing folders uses up all memory, and locks the administrator out
**Input.** Start with `STET_MEMORY=128M`, and make /Docs. Four members make empty folders in it, named
"Report number 000000 for the year" and so on, until one gets 507 (301,442 were made). One member then
trashes them one at a time, with `DELETE /items/:id`.

**Right answer.** Trashing gets 507 once "a small reserve runs out", and members can still sign in and
list (README.md, "When memory is full"). An administrator can still sign in and erase chosen deletions,
with no restart (NOTES.md, rule 10).

**What it did.** No trashing got 507.
- By 50,000 deletions, a member's `POST /login` got 507. By 70,000, the administrator's got 503.
- After 132,301, trashing, signing in, listing and erasing all got 503. The log had `task stopped:
  Memory`, with 119 MB in use.
- After 45 idle seconds, listing worked again. Signing in still got 503, and `DELETE /trash/:id` with
  an administrator's earlier token got 507. A restart brought both back.

It also happened with 200M, even when the store wasn't full to begin with. It depends on what's
trashed. With files in /Docs, or with folders whose paths had about 160 or 1,000 bytes, trashing got
its 507 and the administrator could sign in and erase.

### Bug 2: with a 100 MB limit, nobody can sign in once memory is full
**Input.** Start with `STET_MEMORY=100M`, and make those folders until one gets 507 (253,839 were
made). Trash nothing. The administrator sends `POST /login`.

**Right answer.** 200, by rule 10, and for a member too. README.md gives no least limit, and this one
was never lowered.

**What it did.** Both got 503 `unavailable`, and again 20 s later. Earlier tokens still worked. After a
restart the administrator got in, and the member didn't. In a run that had also trashed folders, the
administrator got 503 even after a restart. With 128M and 200M, both could sign in at this point.

### For the owner to decide
README.md or NOTES.md names each of these, and each was seen.

- **A part can change where the rest of its deletion goes,** though the ticket says that it doesn't.
  /Clients holds Acme and Bolt, and is trashed. Acme is restored with `parent=root&name=Clients`. The
  rest's preview changes from "/Clients" to "/Clients (restored)". Bolt's file would now be restored
  inside what was Acme, among another client's files.
- **A preview ignores a misspelled parameter.** With `?Name=x`, it gives 200 and the usual outcome.
  The restore gets 400, so nothing is misplaced.
- **Erasing holds up the uploads of whoever uploaded those files.** After 100,000 of Ann's were
  erased, her next upload waited 20 s and got 503. The one after that worked.
- **A very large folder can't be put any deeper.** With 2 million folders inside, and room to spare
  in depth, a move gets 422 `over_cpu`. A restore with that `parent` gets 409 `too_deep`, whose message
  blames the limit of 100.
- **A search for "istanbul" doesn't find "İstanbul.txt",** by Unicode's default rules for case.

Also seen, and harmless: one field of a member is called `disabled` by `POST /login`, and `shut` by
`GET /members` and `PUT /me/password`.
