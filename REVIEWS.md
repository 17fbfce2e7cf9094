# Reviews

## 2027-01-06, at 6c1cba8
Three bugs, none of which lost a name or a byte. Everything was run with the built program, as root,
on ext4.

### Bugs, worst first
1. **Sparse files take minutes, however little they hold.**
   - Input: two disk images of 200 GiB, each with one block of data.

         mkdir t
         for f in a b; do echo header > t/$f.img; truncate -s 200G t/$f.img; done
         samefile t

   - Right: the same report within seconds. The files hold 8 KiB between them, and the rest is holes.
     Old projects have such files, as disk images or a copied `lastlog`.
   - Seen: 2 min 44 s, with no output until the end. At 20 GiB it took 16 s, so it goes by the
     apparent size. Images that differ are slow too, and would be on every rerun: a dry run on three
     of 100 GiB that differ at byte 8,192, with 24 KiB of data in all, took 3 min 54 s.
2. **A file that gains an excluded name before its turn is joined, if nothing was excluded yet.**
   - Input: the large pair only keeps the run busy while the name is made.

         mkdir t; cd t; truncate -s 3G 0a 0b
         echo same > x; echo same > y; touch -d 2001-01-01 x
         (sleep 1; mkdir live; ln x live/x) & samefile --exclude live .

   - Right: x is left and reported, with exit code 1, as it is if `live` exists at the start. Rule 7
     says that a file with any excluded name gains no name, and README.md that one which gains such a
     name before its turn "is left and reported". NOTES.md's "What a run covers" promises that only
     once a run has excluded anything, so the two disagree.
   - Seen: `keep x`, `link y`, "0 excluded" and exit code 0. y is now the same file as live/x.
3. **With two runs at once, an ordinary folder is blamed for keeping temporary names.**
   - Input: t/s holds files 0000 to 3999, and file i contains i mod 400. Start `samefile t` and
     `samefile t/s` together. That's allowed, since they aren't given the very same folder.
   - Right: each run reports only what's true, such as "it changed during the run". The folder is
     neither append-only nor sticky, and refuses no removal.
   - Seen: in 4 tries of 4, one run left a `.samefile-*.spare`, and then skipped 1,202 to 1,936 copies
     with "its folder won't let a temporary name be removed, so no more are made there". A rerun
     removed the name and joined the rest.

### Known gaps that could hurt, for the owner to decide
README.md or NOTES.md gives each of these, and each happened when tried, with exit code 0.
- **A live file can become the survivor.** If 2019/x also has the name live/x, `samefile 2019 2020`
  prefers it, and the next edit to live/x changes 2020/x. The report doesn't say that a survivor has a
  link outside. Should it?
- **`--exclude live` doesn't protect the FOLDER `live/sub`,** as `projects/*/*` would name it. The dry
  run lists its files for joining, with "0 excluded".
- **An edit at the instant of the swap is lost** if it keeps the size and puts the time back. It took
  delaying the swap with strace to hit this.
- **A name takes on the survivor's `nodump` flag,** and so may drop out of a backup.
- **A folder's growth isn't subtracted.** README.md's example says "freed 4,096 bytes" and loses as
  much.

### What held
- 400 random trees with hard links, outside links, near copies, modes, attributes, `--exclude` and
  `--min-size`, checked against the disk. The bytes were kept, what was left out wasn't touched, all
  else was joined, the dry run matched the real one, and the summary added up to the blocks freed.
- Three files of 40,000 names each at the limit of 65,000 links, a rerun of that, and 5,000 copies
  with large access lists, where the disk gained just what was reported.
- Repeated SIGKILLs and a rerun, SIGHUP under nohup, leftover temporary names, a program that keeps
  opening the files to write, immutable files and an append-only folder.
- Names and FOLDERs that aren't UTF-8, `link/..`, paths over 6,000 bytes, 3,000 levels, pipes,
  sockets, symbolic links, two disks, 2,000 FOLDERs and 30,000 problems. With too few open files
  allowed for its FOLDERs, a run is refused.
- Odd patterns, missing and overflowing values, and files dated 1901 and 2400.

Not tried: other users, bind mounts, NFS, snapshots, reflinks and real power failures.

## 2027-01-06, second review, at 88d5d1b
Three more bugs, none of which lost a name or a byte. The code is as it was at 6c1cba8, so the three
above still stand. Everything was run with the built program, as root, on ext4 or tmpfs. "Without
privileges" means root with no capabilities (`setpriv --bounding-set=-all --inh-caps=-all`), so that
permissions apply to it.

### Bugs, worst first
1. **After a kill, a leftover temporary name joins a finished file to a live one outside the tree.**
   - Input: a run is killed, and the next is given only the finished project. strace just times the
     kill. With 1,500 such pairs, a plain `kill -9` during the joining did the same in 2 tries of 20.

         mkdir -p p/live p/2020
         echo same | tee p/live/x > p/2020/x; touch -d 2001-01-01 p/live/x
         strace -f -o /dev/null -e inject=renameat2:error=EIO:signal=KILL samefile p
         samefile p/2020
         echo edit >> p/live/x; cat p/2020/x

   - Right: the second run removes the leftover, as NOTES.md says, and joins nothing. Its FOLDER holds
     just one of the user's files, which the kill left unjoined, and live/x has no real name there.
   - Seen: `keep .samefile-27dbcb5e3334023f.spare`, `link x` and exit code 0. The name that's said to
     be kept is gone, 2020/x is now the same file as live/x, and `cat` shows the edit.
2. **Many FOLDERs take minutes if another program is writing to the disk.**
   - Input: 1,000 small projects with no copies. `dd` stands for a live project or a backup.

         for i in $(seq 1000); do
           mkdir -p p/$i; for j in $(seq 40); do echo $i $j > p/$i/$j; done
         done; sync
         timeout 400 sh -c 'while :; do
           dd if=/dev/zero of=live.dat bs=1M count=256 conv=notrunc status=none; done' &
         samefile p; samefile p/*

   - Right: about the same time for both. They cover the same files and change nothing, and
     `projects/*` is how the owner runs it.
   - Seen: 0.7 s for `p`, and 2 min 12 s for `p/*` with no output until the end. It was 63 s for 500
     FOLDERs, and 3 min 9 s for 1,000 beside another writer. On an idle disk, or beside a writer held
     to 50 MiB/s, it's about a second.
3. **One unreadable file in a small FOLDER gets the folder blamed, and leaves the new links unsynced.**
   - Input: c is another user's private file, and no other file has its size.

         mkdir t; echo same | tee t/a > t/b
         echo private > t/c; chown 5 t/c; chmod 600 t/c
         setpriv --bounding-set=-all --inh-caps=-all samefile t

   - Right: b is joined, the change is synced, and the exit code is 0, as in the dry run. No copy was
     left, and NOTES.md says that a run syncs its changes before it prints the total.
   - Seen: b is joined, and then comes `samefile: .: access is denied`, with "1 problem" and exit code
     1, on every rerun too. The folder denies nothing, and c is never named. strace shows no sync of
     the folder or the disk after the swap. With 40 empty files added to t, it exits with 0.

### More gaps that could hurt, for the owner to decide
README.md or NOTES.md allows each of these, and each happened when tried.
- **A joined name loses its own date.** A file written today was dated 2001 afterward, so a job that
  deletes by age would take it. Only NOTES.md says so. Should README.md warn of it?
- **`--exclude /live` doesn't protect a live project if that name is a symbolic link** to
  `2020/work`. The report says "1 excluded", and 2020/work/x is joined.
- **Without privileges, another user's file is joined while it's open for writing,** if its mode lets
  the run link to it. What the writer added afterward was lost, with exit code 0.
- **Where names can't be swapped, a save just before the rename is lost,** with exit code 0. It took
  strace to refuse the swap and delay its answer.
- **A program that holds a write lease, and doesn't give it up, stalls a run for 45 s,** even if its
  file is no candidate. That was in a FOLDER of three files.

### What held
- 1,460 runs on three FOLDERs with `--exclude`, each with an error or a SIGINT injected at one file
  system call, some with swaps refused too. No name or byte was lost, nothing excluded was joined, no
  refusal changed anything, and every printed total matched the blocks freed. Two small flaws needed
  an injected EIO. If the temporary name can't be removed after a swap, the name is reported as a
  problem and not as a `link`, though it was replaced. And a failed `statx` can leave a copy unjoined
  with exit code 0.
- The limit of 65,000 links together with several FOLDERs, `--exclude` and `--summary`, checked
  against `du`. 200,000 copies on tmpfs took 54 s, in step with their number.
- A read or a sync that takes 130 s, and Ctrl-C while comparing or hashing files of 30 GiB.
- FOLDERs that differ only in an invalid byte, names that hold Stet's own escape characters, FOLDERs
  that look like options or patterns, and `--exclude --dry-run`, which is refused.
- A closed or full standard output, a report appended to one of the copies, a mapped file, and the
  program joining its own running file.
- Without privileges: read-only, unreadable and unsearchable folders, which are all reported.
- 1,100 FOLDERs under a soft limit of 1,024 open files. Under a hard one, a real run takes 500
  FOLDERs and refuses 507, but with 504 to 506 it starts, reports hundreds of problems and exits with 1.

Not tried, since this machine doesn't allow it: running as another user, bind mounts, NFS itself,
snapshots, reflinks, a really full disk and real power failures.
