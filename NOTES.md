# Notes

## Open questions about the spec
None.

## What must always hold
1. Nothing joins a deletion, and an item leaves one only by being restored, or erased by an
   administrator. Restoring a deletion, or a part of one, brings back exactly that item and what the
   deletion still holds inside it. Everything else stays in its own deletion, earlier ones from inside
   it included. What's been restored is untouched by restoring or erasing the rest.
2. A restore never overwrites, moves or renames anything that's live.
3. No folder ends up inside itself.
4. No folder holds two live items with one name.
5. No file is lost or changed, unless an administrator erases it from the trash. Once a deletion is
   erased or emptied, nothing of it can be listed, found, downloaded or restored.
6. Whatever is in the trash can be restored with neither `parent` nor `name`, however much is in it
   or around it, so long as the store has room.
7. Only members can see or change anything.
8. A write to files, folders or the trash is never carried out with a parameter or a body ignored,
   and a request that's refused erases nothing and restores nothing.
9. A restore that's given a `parent` goes directly into that folder and rebuilds none. One that's
   given a `name` comes back as exactly that. If it can't, it's refused.
10. Filling the store never stops anyone signing in, listing, searching or previewing, except that
    when several people sign in at once, one may get 507 and have to try again. An administrator can
    still make room by erasing chosen deletions, with no restart, and without losing anyone else's.
11. A restore goes where its preview, given the same `parent` and `name`, said, if nothing has changed
    in between. If that preview is refused, so is the restore. A tag is good only for its outcome.
12. A search finds every match in the trash, and nothing that's live. Paging through it or any other
    list never skips or repeats an entry that stays as it is, even where a page is cut short, or
    other things are restored or erased between pages.
13. No folder that a removed member made counts against anyone else.

## Other rules

### Members
- Any member may see, change, trash or restore anything, whoever made or deleted it.
- Only the first administrator can remove another administrator, and can't be removed.
- A forgotten password can't be reset. An administrator removes the member, and adds them again.
- A removed member's files, folders and deletions stay, under their name. A member who's added under
  that name starts with the whole allowance. Only if the removal was before removals were recorded,
  in January 2027, do the old folders still count, until the new member is removed and added again.
- Each member may have 100 GiB, 250,000 files and 100,000 folders, counting what's in the trash.

### Files, folders and names
- A file may have 1 GiB. Folders nest 100 deep.
- A name has 1 to 255 bytes, with no slash, backslash or control character, and no space at either
  end. It can't be "." or "..".
- Names clash if they differ only in case, or in how an accent was typed. By Unicode's rules for
  case, "Maße" clashes with "Masse". An invisible character makes a name different. A search compares
  names in the same way, so "ss" finds "Maße", and "cafe" doesn't find "Café".
- An upload or a move to a name that's taken is refused. To replace a file, trash it first.
- An item keeps its id through moves and restores. A rebuilt folder has a new one, and counts as made
  by the member who restored.
- A download that has begun runs to its end, even if its member is removed or its file is erased.

### The trash
- The trash doesn't expire.
- An item in the trash gets 404 from every route but the trash's own. So does `/items/root`.
- Spaces at the ends of a search's text count. Text that no name could hold, such as "a/b", finds
  nothing.
- A search doesn't go back for deletions made since its first page, even of a match that was restored
  and then trashed again. A `from` that didn't come from a search for the same text gets the first
  page.
- An erased folder's name and place are kept while an earlier deletion from it may need it rebuilt.
- An erased deletion leaves the trash at once, and its files leave the disk soon after. Its names can
  stay in the store's own files for about a day more.
- While a member's erased files are leaving the disk, their uploads wait, and get 503 after 20 s.

### Restoring
- A restored folder doesn't merge with a live one of its name, even one that an earlier restore
  rebuilt. It comes back as "Reports (restored)".
- A long name is cut short to fit "(restored)". If "(restored 1000)" is taken too, the numbers jump to
  a free one from 1000000000 on.
- Later restores follow a rebuilt folder even if it's moved or renamed, while it's live and is among
  the last 10 rebuilt for that folder. Once the original has been restored, they follow that again.
- If a part is given the place and name of something that's still in the trash, later restores treat
  it as they would any live item that was moved there.

### Refusals
- A stray parameter or body gets its 400 before any 404 for the item or the deletion. If there are
  several slips, `field` has the first stray parameter.
- A restore's refusals come in this order: 400, 404 for the deletion or its item, 404 for `parent`,
  `too_deep`, `name_taken` and `stale_preview`.
- A write's 507 for memory comes after its other refusals, and a repeat under an `idempotency-key`
  still gets its first reply.
- A body of over 64 KiB gets 413 from any route but an upload, even one that takes no body.
- The `{}` that stands for no body may have white space in it or around it. White space alone is a
  body.
