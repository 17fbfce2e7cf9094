# Notes

## Open questions
- **Should a copy that has a link outside the tree be joined at all?** The spec only says that it
  isn't counted as freed. Such a file is preferred as the survivor. If there are several, the names
  that the others have inside the tree are joined too, and count for nothing.
- **Do extended attributes have to match?** The spec names bytes, owners and modes. But an access
  list or a capability is an attribute, and joining would change who may do what. So they have to.
- **Should empty files be joined?** They aren't. It would free no data blocks, and they're often
  locks or logs that are about to be written.

## Rules that must always hold
1. Every name reads the same bytes after a run as before it. Files are joined only if all their
   bytes match.
2. No file's owner, group, mode or extended attributes change. Files are joined only if those match.
3. No name is ever missing, even for a moment, and even if the run is killed or the power fails.
4. Space is counted as freed only if a copy's last link is gone. A copy that still has a link outside
   the tree is never counted.
5. When the file system refuses more links, the other copies are still joined, in a new group.
6. Nothing outside the tree is replaced or removed, and a dry run changes nothing at all.
