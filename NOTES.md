# Notes

## Open questions about the spec
- **Should a restored folder merge with a live folder of its name?** Here it doesn't: it comes back
  whole, as "Reports (2)". That's so even if the live "Reports" was rebuilt for an earlier restore,
  since a merged folder would no longer be exactly what was trashed.
- **Who is a member?** Everyone sees every file, so nobody can sign up. An administrator adds them.
- **Does the trash expire?** Here it doesn't, since only administrators may empty it.

## What must always hold
1. Restoring a folder brings back exactly what was trashed with it. Earlier deletions stay in the
   trash.
2. A restore never overwrites, moves or renames anything that's live.
3. No folder ends up inside itself.
4. No folder holds two live items with one name.
5. No file is lost or changed, unless an administrator erases it from the trash.
6. Whatever is in the trash can be restored, and goes where its preview said, if nothing has changed
   in between.
7. Only members can see or change anything.
