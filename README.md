# samefile

samefile gives back the disk space that repeated files take. It finds the identical files below some
folders and joins them as hard links, which are several names for one stored file. In each group of
copies, the file that it keeps is called the *survivor*. Files are joined only if their bytes, owner,
group, mode and extended attributes all match, and no name is ever missing, even for a moment.

It runs on Linux, and it's meant for trees that are finished, such as old projects. Once files are
joined, an edit in place to one of them shows in all of them. So read "Limits that can cost you data"
below before you run it on anything that's still in use.

## Running it
Run these commands from the top of this project. They build the program, make two copies of a file
and join them.

    stet build
    cp tmp/main tmp/samefile
    export PATH="$PWD/tmp:$PATH"
    cd "$(mktemp -d)"

    mkdir -p demo/2019 demo/2020
    seq 100000 > demo/2019/data.txt
    cp demo/2019/data.txt demo/2020/data.txt
    samefile --dry-run demo
    samefile demo

The dry run changes nothing, and says what it "would free". On ext4, the real run then prints this:

    group 1: size 588,895 bytes (575.1 KiB), freed 589,824 bytes (576.0 KiB)
      keep  2019/data.txt
      link  2020/data.txt
    total: 2 files examined, 1 group, 1 new link, freed 589,824 bytes (576.0 KiB)

It exits with 0 if all went well. It exits with 1 if it had to leave some files or couldn't sync, and
names each problem on standard error. It exits with 2 if it refused to start, in which case it changed
nothing. Ctrl-C stops it between two names, and it's safe to run again at any time.

## Choosing what a run covers
You can give a run several folders, and options that leave some of their files out:

    samefile --exclude '202?/live' --exclude .git --min-size 4K --older-than 365 projects archive

Several folders make one tree with one report, in which each path starts with its folder. A run is
refused if two of them overlap, or if one can't be opened. A real run is also refused if another
holds one, but a dry run never is.

| Option | Leaves out |
|-|-|
| `--exclude PATTERN` | Each name that matches, and all that's in such a folder. It may be repeated. |
| `--min-size SIZE` | Files under SIZE bytes. SIZE may end in K, M or G, which are powers of 1,024. |
| `--older-than DAYS` | Files modified less than DAYS times 24 hours before the run began. |

A pattern without a slash matches a whole name at any depth. One with a slash matches a whole path
below any of the folders, and the run is refused if it matches nothing. `*` matches any run of
characters but a slash, and `?` one of them. All else is literal, and case matters. If a pattern
starts with a dash, write `--exclude=-name`.

A pattern without a slash also matches a FOLDER's own name, so `samefile --exclude live projects/*`
leaves out projects/live. That name is the last part as it's typed, less trailing slashes, so a
symbolic link goes by its own name and not its target's. The parts before the last are never
matched, and the root and a FOLDER whose last part is `.` or `..` have no name to match.

Once a run has excluded anything, it also leaves out every file with links that it didn't find,
since those may be excluded ones. And any run with `--exclude` leaves and reports a file that gains a
link before its turn, within the limits below. With any of these options, a line comes before the
total:

    left out: 2 excluded, 1,204 too small, 3 too new, 0 linked elsewhere

## What each folder gave back
`samefile --summary projects/*` prints a line for each FOLDER in place of the groups:

    folder projects/2019: 0 new links, freed 0 bytes
    folder projects/2020: 1 new link, freed 4,096 bytes (4.0 KiB)
    total: 2 files examined, 1 group, 1 new link, freed 4,096 bytes (4.0 KiB)

A line counts the names in that folder that were replaced, and the space that this freed. A folder
gets nothing for holding a survivor. If a copy had names in several folders, each counts its own new
links, and the space goes to the last of them in the order given. The lines come when the joining
ends, or when Ctrl-C stops it.

## How it works
1. It narrows the files by disk, size, owner, group and mode, and then by three samples of 4 KiB.
2. It chooses a survivor. A file with a link outside the tree comes first, since that can't be freed
   anyway. Then come the fewest disk blocks, the most links and the oldest. A file that has only
   temporary names in the tree, which a killed run left, is never chosen.
3. It compares each copy with the survivor, byte for byte, just before it replaces it. A copy with
   several names is compared again before it loses the last.
4. It links the survivor to a temporary name, swaps that with the copy's name in one atomic step,
   and removes the temporary name. If the copy changed at the last moment, it swaps them back.
5. If the file system refuses more links, the next best survivor starts a new group.
6. It syncs the folders of the files it examined. If a disk has more than 32 of those, in all the
   FOLDERs together, it syncs that disk once in their place.

In one trial, 400,000 small files with 227,000 copies took about 70 s and 320 MB of memory.

## Limits that can cost you data
Below, a file's *change time* is its ctime, which a writer can't put back as it can the modification
time.

**Joined names are one file from then on**
- A survivor with a link outside the tree may be a live file, whose edits then show in every joined
  name. Such a file is preferred as the survivor, and the report doesn't say that it has that link.
- An edit to the survivor that comes as a name is being joined to it shows in that name, as any
  later one does.
- A joined name takes the survivor's date, so a job that deletes by age may take it.
- Inode flags don't have to match, since the program can't read them. So a name can take on the
  survivor's `nodump` flag (`chattr +d`), and drop out of a backup that honors it.
- Linux lists `trusted.*` attributes only to root, so another user's run doesn't compare them.

**An edit during a run can be lost**
- Linux only tells of open writers on a local disk, and for your own files unless you're root. Any
  other copy may be replaced while it's open, and what its writer adds after that is lost.
- An edit that keeps a copy's size, owner, mode and modification time, such as a new attribute or a
  write whose time is put back, is lost if it all happens in the instant before the last name is
  swapped, or in the same tick of the disk's clock as the file's previous change. If one comes while
  a copy's earlier names are being moved, those may show the survivor, but the last name keeps the
  edit and is reported.
- Where names can't be swapped, as on NFS, the program checks and then renames. No name goes missing,
  but a save or a write in the instant between those two is lost, and a new link is missed. The run
  still exits with 0.

**`--exclude` doesn't protect everything**
- Excluding a symbolic link doesn't protect its target.
- Only the last part of a FOLDER is matched. So `--exclude live` doesn't protect the FOLDER `live/sub`
  or `live/.`, or `.` when you're in live.
- A file that gains an excluded name during a run is left and reported, but only if that comes before
  its turn to be compared or to survive, and it had no leftover temporary name. Otherwise it may
  still be joined, and the excluded name keeps its bytes. If nothing else was excluded, one that's made
  during the scan is told from an outside link by its change time, so the disk's clock has to agree
  with this machine's.
- A bind mount can hide an excluded name or an overlap, if either end of it lies inside a folder
  that the scan doesn't enter, such as an excluded FOLDER.

## Other limits
**The report can be wrong or missing**
- The figures count only the blocks of files. A temporary name can make its folder grow for good, and
  that isn't subtracted, so the disk may gain less than is reported, or even lose space. On ext4, in a
  folder of 253 files named f00000 to f00252, of which two are the same, it says "freed 4,096 bytes"
  while the folder grows by 8,192. On an ordinary tree the difference was 40,960 bytes in 1.6 GiB.
- Blocks that a snapshot or a reflink still holds are counted as freed. So are those of a copy that
  a program has open for reading, which only come back when it's closed.
- A dry run can't know that the file system will refuse a link, so it may promise too much.
- If standard output can't be written, as on a full disk, the joining goes on and the exit code is 101.

**A run can be slow, or hold up another program**
- Sparse files take time by their apparent size. Two of 20 GiB took 32 s.
- A program that won't give up a write lease on a possible copy stalls a run for 45 s.
- To ask about writers, any run, even a dry one, takes a read lease on a file for an instant. That
  keeps no other run out, but a program that opens the file to write just then has to wait for it,
  or try again if it asked not to wait.

**A run can leave traces**
- Nothing says beforehand that a folder is append-only, so the first temporary name there stays
  until the folder lets a later run remove it. So does one for another user's file in a sticky
  folder.
- Like any reader, even a dry run may move the access times of what it reads. Mounting with `noatime`
  avoids that.

## What's proved
`stet prove` checks the proofs. They're about the calls that the program makes, and the answers that
the system gives it, so they don't cover what another program does after the last look at a file. That
the options are read correctly, every file is found and the report prints the right figures is only
tested.

**Your files**
- The program never writes a file's bytes, owner, mode or attributes. The only names that it makes,
  removes or renames away are temporary ones, `.samefile-*.spare`.
- A name is replaced only after its file has been compared with the survivor, and has matched. That
  means the same owner, group and mode, the same extended attributes as far as the system lists them,
  and the same bytes if neither file changed while it was read.
- A name is only joined to a file that the run opened by a real name, and not a temporary one.
  Telling those two kinds of name apart is only tested.
- A comparison counts only if both files are the ones that the scan saw, and neither one's change
  time moved while it was read.
- Before a name is replaced, the program checks that it still leads to the compared copy, and that
  the new link leads to the survivor. Each has to be the very same file, with the size, owner, group,
  mode and modification time that the scan saw.
- Before a copy loses its last name in the tree, the program also checks that neither file's change
  time has moved since they were last compared.
- A temporary name is removed only if its file was last seen to have another name, or is the compared
  copy that has just been replaced.
- A folder is only marked as one that keeps temporary names after a removal there has failed, for
  another reason than that the name had gone. That no other folder's copies are skipped for it is only
  tested.
- The survivor is synced to the disk before the first name in its group is replaced.
- A dry run links, swaps, renames, removes and locks nothing, however many folders it has. It does
  ask the system about open writers, which takes a lease (see above).

**The figures**
- A real run counts a copy's space only if it replaced the copy's name, and last saw it with no other
  link. It then counts just the blocks that the copy had.
- A dry run counts a copy's space only if it matched, and the scan found all of its links. It too
  counts just the copy's blocks. That it counts no copy twice is only tested.
- Each group that's reported adds just its own savings to the total.
- In a summary, the folders' links and space add up to the total. No folder gets space from a copy
  unless it gets a new link from it too. Which folder a name is in is only tested.
- Among real files that may be identical, the one that's ranked best as a survivor leaves the most to
  free. That the run then keeps that one is only tested.

**What a run covers**
- No file is picked for joining if the scan saw it as too small for `--min-size` or too new for
  `--older-than`. Once the scan has counted an excluded name, no file is picked that has links which
  it didn't find. These three checks drop no other file, and count each that they drop once.
- With `--exclude`, every file that's picked is marked to have its change time checked at its turn.
  That it keeps the mark until then, unless it has a leftover temporary name, is only tested.
- A run that's refused over its folders or its patterns hasn't begun to join.

The rest of `--exclude` is only tested: that a matching name is noticed, counted and left out. So is
that a run is refused when it should be, and that the joining keeps to the files that were picked.

## What's only tested
`stet test --scripts` runs the tests. Those of whole runs are in src/runs, with a file for each
subject, and the scripts in test/ try the built program on a real disk. The tests check what follows,
within the limits above.

**Your files**
- No name or edit is lost to a kill, a power failure, a failing disk, a signal, a second run or
  another program. A simulation tries these at a run's file operations, one at a time.
- A swap is undone if the copy changed at the last moment.
- An access list is among the attributes that the system lists. This is tried on a real disk.
- A finished run's links survive a power failure, on every disk and in every folder of the tree, even
  one that was moved during the run, unless the run reported that it couldn't sync them.
- What a killed run left is removed, joined or kept as it should be. This is tried on generated trees.
- A folder that won't give up a temporary name gets just one for each owner, on reruns too.

**The figures**
- Every copy is found and joined, in the least space that the limit on links allows. This is tried on
  generated trees, and on a real disk with ext4's limit of 65,000 links.
- The printed figures equal the drop in the blocks of the files, and a dry run prints what the real
  run then does.
- A copy with names in several folders is counted once.
- `--summary` changes only what's printed, and each line gives the names and the space that its FOLDER
  gave up. This is tried on generated trees. The lines are also checked on a real disk, and after a
  signal at each file operation.

**What a run covers**
- The options are read, patterns are matched and overlaps are found correctly, and a file that's left
  out is counted under the right reason.
- The joining keeps to the files that it's handed, so one that's left out or has an excluded name
  isn't read, and gains and loses no name. This is tried on generated trees, on a real disk, and with
  an excluded name that's made during the run.
- An excluded FOLDER isn't entered, and folders that are given one by one are covered just as they are
  by way of their parent.
- A file that can't be read is no problem unless it may be a copy.
- Bind mounts are only tried by showing the scan one folder twice.

**Speed**
- The reading grows only in step with the number of files, however alike they are.
- A run syncs as often however its folders are given.

## What's checked as it runs
Symbolic links below the folders are never followed. The runtime denies any path outside those that
the arguments name. It can't tell a folder from an option's value, so it allows both.
