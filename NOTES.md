# Notes

## Open questions about the spec
- **Should a quota ever stop a restore?** Here none does, so the folders that restores rebuild have
  no limit. One member who keeps trashing and restoring a deep file can fill 512 MB of memory in
  half a minute. Deletions with very long paths, at 25 KB each, can fill it too. Nobody can then
  upload, or restore what needs a folder rebuilt, until an administrator empties the trash. The
  alternative is a quota on those, past which a restore goes to the top folder.
- **Should a huge deletion always follow its parent?** Here one with over 100,000 folders comes back
  in the top folder if its place has gone deeper since, as measuring it could take too long. The
  alternative is to store each folder's height, and convert the existing data.
- **Should a restored folder merge with a live folder of its name?** Here it doesn't: it comes back
  whole, as "Reports (restored)". That's so even if the live "Reports" was rebuilt for an earlier
  restore, since a merged folder would no longer be exactly what was trashed.
- **Can one file be taken out of a trashed folder?** Here it can't. A deletion is restored whole.
- **Who is a member?** Everyone sees every file, so nobody can sign up. An administrator adds them.
- **Does the trash expire?** Here it doesn't, since only administrators may empty it.

## What must always hold
1. Restoring a folder brings back exactly what was trashed with it. Earlier deletions stay in the
   trash.
2. A restore never overwrites, moves or renames anything that's live.
3. No folder ends up inside itself.
4. No folder holds two live items with one name.
5. No file is lost or changed, unless an administrator erases it from the trash.
6. Whatever is in the trash can be restored, however much is in it or around it. It goes where its
   preview said, if nothing has changed in between.
7. Only members can see or change anything.
8. A write to files, folders or the trash is never carried out with a parameter or a body ignored.
9. A request that's refused erases nothing and restores nothing.
10. When memory is full, an administrator can still sign in and make room by erasing chosen
    deletions, without losing anyone else's.

## Other rules
- Any member may change, trash or restore anything, whoever made or deleted it.
- Names clash if they differ only in case, or in how an accent was typed. By Unicode's rules for
  case, "Maße" clashes with "Masse". An invisible character makes a name different.
- A name has 1 to 255 bytes, with no slash, backslash or control character, and no space at either
  end. It can't be "." or "..". A restore cuts a long name short to fit "(restored)".
- If "(restored 1000)" is taken too, the numbers jump to a free one from 1000000000 on.
- An upload or a move to a name that's taken is refused. To replace a file, trash it first.
- An item keeps its id through moves and restores. A rebuilt folder has a new one.
- An item in the trash gets 404 from every route but the trash's own. So does `/items/root`.
- A stray parameter or body gets its 400 before any 404 for the item or the deletion. If there are
  several slips, `field` has the first stray parameter.
- The `{}` that stands for no body may have white space in it or around it. White space alone is a
  body. One of over 64 KiB gets 413, as it does on any route but an upload.
- A deletion's `original_path` is where the item was at the time. Its preview has where it would go.
- Later restores follow a rebuilt folder even if it's moved or renamed, while it's live and is among
  the last 10 rebuilt for that folder. Once the original has been restored, they follow that again.
- Erasing a folder spares earlier deletions from it. Its name and place are kept while one of those
  may need it rebuilt.
- An erased deletion leaves the trash at once, and its files leave the disk soon after. Its names can
  stay in the store's own files for about a day more.
- While a member's erased files are leaving the disk, their uploads wait, and get 503 after 20 s.
- A file may have 1 GiB. Folders nest 100 deep. Each member may have 100 GiB, 250,000 files and
  100,000 folders, counting what's in the trash. No quota stops a restore.
- A removed member's files and deletions stay, under their name.
- Only the first administrator can remove another administrator, and can't be removed.
- A forgotten password can't be reset. An administrator removes the member, and adds them again.
