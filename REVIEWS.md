# Reviews

## 2027-01-06, at 6c1cba8
Three bugs, none of which lost a name or a byte. Everything was run with the built program, as root,
on ext4.

### Bugs, worst first
1. **Sparse files take minutes, however little they hold.**
   - Input: two disk images of 200 GiB, each with one block of data.

         mkdir t
         for f in a b; do echo header > t/$f.img; truncate -s 200G t/$f.img; done
         samefile t

   - Right: the same report within seconds. The files hold 8 KiB between them, and the rest is holes.
     Old projects have such files, as disk images or a copied `lastlog`.
   - Seen: 2 min 44 s, with no output until the end. At 20 GiB it took 16 s, so it goes by the
     apparent size. Images that differ are slow too, and would be on every rerun: a dry run on three
     of 100 GiB that differ at byte 8,192, with 24 KiB of data in all, took 3 min 54 s.
2. **A file that gains an excluded name before its turn is joined, if nothing was excluded yet.**
   - Input: the large pair only keeps the run busy while the name is made.

         mkdir t; cd t; truncate -s 3G 0a 0b
         echo same > x; echo same > y; touch -d 2001-01-01 x
         (sleep 1; mkdir live; ln x live/x) & samefile --exclude live .

   - Right: x is left and reported, with exit code 1, as it is if `live` exists at the start. Rule 7
     says that a file with any excluded name gains no name, and README.md that one which gains such a
     name before its turn "is left and reported". NOTES.md's "What a run covers" promises that only
     once a run has excluded anything, so the two disagree.
   - Seen: `keep x`, `link y`, "0 excluded" and exit code 0. y is now the same file as live/x.
3. **With two runs at once, an ordinary folder is blamed for keeping temporary names.**
   - Input: t/s holds files 0000 to 3999, and file i contains i mod 400. Start `samefile t` and
     `samefile t/s` together. That's allowed, since they aren't given the very same folder.
   - Right: each run reports only what's true, such as "it changed during the run". The folder is
     neither append-only nor sticky, and refuses no removal.
   - Seen: in 4 tries of 4, one run left a `.samefile-*.spare`, and then skipped 1,202 to 1,936 copies
     with "its folder won't let a temporary name be removed, so no more are made there". A rerun
     removed the name and joined the rest.

### Known gaps that could hurt, for the owner to decide
README.md or NOTES.md gives each of these, and each happened when tried, with exit code 0.
- **A live file can become the survivor.** If 2019/x also has the name live/x, `samefile 2019 2020`
  prefers it, and the next edit to live/x changes 2020/x. The report doesn't say that a survivor has a
  link outside. Should it?
- **`--exclude live` doesn't protect the FOLDER `live/sub`,** as `projects/*/*` would name it. The dry
  run lists its files for joining, with "0 excluded".
- **An edit at the instant of the swap is lost** if it keeps the size and puts the time back. It took
  delaying the swap with strace to hit this.
- **A name takes on the survivor's `nodump` flag,** and so may drop out of a backup.
- **A folder's growth isn't subtracted.** README.md's example says "freed 4,096 bytes" and loses as
  much.

### What held
- 400 random trees with hard links, outside links, near copies, modes, attributes, `--exclude` and
  `--min-size`, checked against the disk. The bytes were kept, what was left out wasn't touched, all
  else was joined, the dry run matched the real one, and the summary added up to the blocks freed.
- Three files of 40,000 names each at the limit of 65,000 links, a rerun of that, and 5,000 copies
  with large access lists, where the disk gained just what was reported.
- Repeated SIGKILLs and a rerun, SIGHUP under nohup, leftover temporary names, a program that keeps
  opening the files to write, immutable files and an append-only folder.
- Names and FOLDERs that aren't UTF-8, `link/..`, paths over 6,000 bytes, 3,000 levels, pipes,
  sockets, symbolic links, two disks, 2,000 FOLDERs and 30,000 problems. With too few open files
  allowed for its FOLDERs, a run is refused.
- Odd patterns, missing and overflowing values, and files dated 1901 and 2400.

Not tried: other users, bind mounts, NFS, snapshots, reflinks and real power failures.
