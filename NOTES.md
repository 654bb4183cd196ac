# Notes

## Open questions about the spec
None.

## What must always hold
1. Restoring a deletion, or a part of one, brings back exactly that item and what the deletion still
   holds inside it. Everything else stays in its own deletion, earlier ones from inside it included.
2. A restore never overwrites, moves or renames anything that's live.
3. No folder ends up inside itself.
4. No folder holds two live items with one name.
5. No file is lost or changed, unless an administrator erases it from the trash.
6. Whatever is in the trash can be restored with neither `parent` nor `name`, however much is in it
   or around it, so long as the store has room.
7. Only members can see or change anything.
8. A write to files, folders or the trash is never carried out with a parameter or a body ignored.
9. A request that's refused erases nothing and restores nothing.
10. Filling the store never stops anyone signing in, listing, searching or previewing. An
    administrator can still make room by erasing chosen deletions, with no restart, and without
    losing anyone else's.
11. Nothing joins a deletion. An item leaves one only by being restored, or erased by an
    administrator. Once restored, it's untouched by restoring or erasing the rest.
12. A search finds every match in the trash, and nothing that's live or erased. Restoring or erasing
    between its pages never makes it skip or repeat a match that's still there.
13. Once a deletion is erased or emptied, nothing of it can be listed, found, downloaded or restored.
14. A restore that's given a `parent` goes directly into that folder and rebuilds none. One that's
    given a `name` comes back as exactly that. If it can't, it's refused.
15. A restore goes where its preview, given the same `parent` and `name`, said, if nothing has changed
    in between. If that preview is refused, so is the restore. A tag is good only for its outcome.
16. Paging never skips or repeats an entry that stays as it is, even where a page is cut short.
17. No folder that a removed member made counts against anyone else.

## Other rules
- Nobody can sign up, since everyone sees every file. An administrator adds members.
- The trash doesn't expire.
- A search compares names as clashes do, so "cafe" doesn't find "Café", and "ss" finds "Maße". Spaces
  at the ends of its text count. Text that no name could hold, such as "a/b", finds nothing.
- A search doesn't go back for deletions made since its first page, even of a match that was restored
  and then trashed again. A `from` that didn't come from a search for the same text gets the first
  page.
- A restored folder doesn't merge with a live one of its name, even one that an earlier restore
  rebuilt. It comes back as "Reports (restored)".
- A deletion or a part of over 100,000 folders goes to the top folder if its place has gone deeper.
  If it's given a `parent` that's deeper than its place was, it gets 409 `too_deep`.
- A download that has begun runs to its end, even if its member is removed or its file is erased.
- A restore's refusals come in this order: 400, 404 for the deletion or its item, 404 for `parent`,
  `too_deep`, `name_taken` and `stale_preview`.
- A part that's restored with a `parent` or a `name` is then a live item like any other. So if it has
  taken the place and name of something that's still in the trash, later restores treat it as they
  would one that was moved there.
- A write's 507 for memory comes after its other refusals, and a repeat under an `idempotency-key`
  still gets its first reply.
- No quota stops a restore, so the folders that restores rebuild have no limit. Members are
  colleagues, and one who fills the store can be removed.
- Any member may change, trash or restore anything, whoever made or deleted it.
- Names clash if they differ only in case, or in how an accent was typed. By Unicode's rules for
  case, "Maße" clashes with "Masse". An invisible character makes a name different.
- A name has 1 to 255 bytes, with no slash, backslash or control character, and no space at either
  end. It can't be "." or "..". A restore cuts a long name short to fit "(restored)".
- If "(restored 1000)" is taken too, the numbers jump to a free one from 1000000000 on.
- An upload or a move to a name that's taken is refused. To replace a file, trash it first.
- An item keeps its id through moves and restores. A rebuilt folder has a new one.
- An item in the trash gets 404 from every route but the trash's own. So does `/items/root`.
- A stray parameter or body gets its 400 before any 404 for the item or the deletion. If there are
  several slips, `field` has the first stray parameter.
- A body of over 64 KiB gets 413 from any route but an upload, even one that takes no body.
- The `{}` that stands for no body may have white space in it or around it. White space alone is a
  body.
- A deletion's `original_path` is where the item was at the time. Its preview has where it would go.
- Later restores follow a rebuilt folder even if it's moved or renamed, while it's live and is among
  the last 10 rebuilt for that folder. Once the original has been restored, they follow that again.
- Erasing a folder spares earlier deletions from it. Its name and place are kept while one of those
  may need it rebuilt.
- An erased deletion leaves the trash at once, and its files leave the disk soon after. Its names can
  stay in the store's own files for about a day more.
- While a member's erased files are leaving the disk, their uploads wait, and get 503 after 20 s.
- A file may have 1 GiB. Folders nest 100 deep. Each member may have 100 GiB, 250,000 files and
  100,000 folders, counting what's in the trash.
- A removed member's files, folders and deletions stay, under their name. A member who's added under
  that name starts with the whole allowance. Only if the removal was before removals were recorded,
  in January 2027, do the old folders still count, until the new member is removed and added again.
- Only the first administrator can remove another administrator, and can't be removed.
- A forgotten password can't be reset. An administrator removes the member, and adds them again.
