# samefile

Finds the identical files below a folder, joins them as hard links, and reports the space that is
really freed. It's for Linux, and for trees that are finished: once files are joined, an edit in
place to one of them shows in all.

## Running it
`stet build` writes the program to tmp/main. Copy it onto your PATH as `samefile`.

    mkdir -p demo/2019 demo/2020
    seq 100000 > demo/2019/data.txt
    cp demo/2019/data.txt demo/2020/data.txt
    samefile --dry-run demo    # changes nothing, and says "would free"
    samefile demo

On ext4, that prints:

    group 1: size 588,895 bytes (575.1 KiB), freed 589,824 bytes (576.0 KiB)
      keep  2019/data.txt
      link  2020/data.txt
    total: 2 files examined, 1 group, 1 new link, freed 589,824 bytes (576.0 KiB)

It exits with 0 if all went well, 1 if it had to leave some files (each is named on standard error),
and 2 if it couldn't start. Ctrl-C stops it between two names. It's safe to run again at any time.

## How it works
1. It narrows the files by disk, size, owner, group and mode, and then by three samples of 4 KiB.
2. It chooses a survivor. A file with a link outside the tree comes first, since that can't be freed
   anyway. Then come the fewest disk blocks, the most links and the oldest.
3. It compares each copy with the survivor, byte for byte, just before it replaces it.
4. It links the survivor to a temporary name, swaps that with the copy's name in one atomic step,
   and removes the temporary name. If the copy changed at the last moment, it swaps them back.
5. If the file system refuses more links, the next best survivor starts a new group.

Here, 400,000 small files with 227,000 copies took about 70 s and 320 MB of memory.

## What's proved
- The program never writes a file's bytes, owner or mode. The only names that it makes, removes or
  renames away are temporary ones, `.samefile-*.spare`.
- A name is replaced only after a comparison of its file with the survivor has found a match, and a
  match means the same owner, group, mode and bytes, if neither file changed while it was read.
- In a real run, a copy adds to its group's savings only if it was last seen with just one link, and
  it adds just the blocks that it had. A dry run counts no copy that has links the scan didn't find.
- No other file of a set would leave more to free than the one that's ranked first.
- A dry run links, swaps, renames and removes nothing.

## What's only tested
- That every copy is found and joined, in the least space that the limit on links allows, and that
  the printed figures equal what the disk gained. This is tried on generated trees, and on a real
  disk with ext4's limit of 65,000 links.
- That extended attributes match, and that the new link leads to the survivor that was compared.
- That no name or edit is lost to a kill, a power failure, a failing disk, a second run or another
  program. A simulation tries these at a run's file operations, one at a time.

Symbolic links are never followed, and the runtime denies any path outside the folder.

## What it can't see
- After the comparison, a change is noticed by a file's identity, size, owner, mode, modification
  time and open writers. One that keeps all of those, such as a new attribute, is missed.
- Linux only tells of open writers on a local disk, and for your own files unless you're root.
- Where names can't be swapped, as on NFS, it checks and then renames. No name goes missing, but a
  write or a link in the instant between those two is missed.
- Blocks that a snapshot or a reflink still holds are counted as freed.
- A dry run can't know that the file system will refuse a link, so it may promise too much.
