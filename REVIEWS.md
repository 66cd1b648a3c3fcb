# Reviews
## 2027-01-07, at b80bd28
Five bugs, each seen in the built program, which is `fanout` below. None left a wrong map on a drive that was marked ready at its top.

### What was tried
- 1,500 generated loads of three drives, each after a dry run, against a separate model of the files and the report. They had odd names, links, patterns and clashes of kind. All agreed.
- Some 45 odd `--report` paths, errors during its save, and the edges of each option.
- Ctrl-C, SIGTERM, SIGHUP, `nohup`, and closed or full output. Ctrl-C with a drive hung in each of 13 kinds of call, and up to 140 hung drives beside a good one. The good one was always ready, and the report was saved.
- Drives inside drives, linked drives, two runs at once, maps of up to 3 GB, and 20,000 maps on 36 drives.

Slow and failing disks were made with strace. Real USB drives, FAT, second mounts, a full disk and a user other than root weren't tried.

### Bugs, worst first
1. **The report can replace a protected file on a slow drive.**
   - Input: `maps` has one map, and `d/hours.csv` is the crew's. Each open on the drive takes 1.5 s, and Ctrl-C comes after 3.5 s:

         strace -f -qq -o /dev/null -P $PWD/d -e inject=openat2:delay_enter=1500ms \
           timeout -s INT 3.5 fanout maps $PWD/d --protect '*.csv' --report d/hours.csv

     It needs no Ctrl-C if the drive is named by a link whose lookup hangs:

         strace -f -qq -o /dev/null -P $PWD/link -e inject=openat2:delay_enter=10s sh -c \
           "ln -s d link; fanout maps $PWD/link --protect '*.csv' --report d/hours.csv --stall-timeout 3s"

   - Right: the report is refused, with exit 2 or 3, and `hours.csv` stays. A protected file is never written to, whatever fails (rule 8), and README.md refuses a FILE inside a drive.
   - Seen: the report replaced `hours.csv`, with no word about `--report`. The first did so with Ctrl-C at 3, 3.5 and 4 s. The second exited with 1.
2. **The report can name an edition that the drive no longer has.**
   - Input: run `fanout maps d e --report r.csv`, where `e` is slow (2 s for each fsync). Once `d` is logged as ready, and while the run waits for `e`, load a corrected edition by `fanout maps2 d --report r.csv`.
   - Right: when it's saved, the report's READY rows have "the edition that their marks name" (the ticket, and rule 10).
   - Seen: both runs called `d` READY. The first ended last, with exit 0, and replaced the true report. It says `d,READY,3c5cd5b5027db899`, while d's mark already said `35a2092c041d4555`.
3. **A load that's cut off leaves a false mark in a subfolder, with nothing protected.**
   - Input: `old` has 5,000 maps. Run `fanout old d/maps`, and then `fanout maps d --delete`, as when the mount point is named by mistake. Press Ctrl-C while it's removing.
   - Right: `d/maps` has no mark once any of its maps has gone (rule 1). The owner only made an exception for a protected mark.
   - Seen: 1,000 maps had gone, and `d/maps/.fanout-ready` still named the old edition.
   - Likewise, if `maps/north` was itself filled by fanout, its mark is copied ahead of its maps. After Ctrl-C, `d/north` was marked ready with one of its two maps.
4. **Good drives are set aside if they have hard links to each other.**
   - Input: `maps` has three maps of 500 MiB. Run `cp -r maps crew1`, make `crew2` to `crew12` by `cp -al crew1 crewN`, and run `fanout maps crew*`. Nothing else has the files open.
   - Right: 12 of 12 are ready, as they are with plain copies. NOTES.md says that hard links don't count unless they're to the source, and the ticket on linked copies says that links between drives load.
   - Seen: 11, 11, 10, 11 and 10 of 12 in five runs, and not always the same drives. The note was like `m1 can't be read from the drive itself: it stays in the cache, as if another program has it open`. One map of 200 MiB on 36 drives gave as few as 28. Maps of 20 MiB were fine.
5. **Many small maps on dozens of drives take minutes of CPU.**
   - Input: 20,000 maps of a few bytes, in 200 folders, and 36 empty drives on tmpfs, so that no drive is the limit. The machine has four cores.
   - Right: seconds. A Python loop on one core writes, syncs, renames, reads back and hashes the same files in 9 s.
   - Seen: 153 s, with 7 minutes of CPU. With nothing to copy it took 198 s, and a dry run 73 s. The time grows with the drives: 5 s for one, and 27 s for six.

### For the owner to decide
README.md or NOTES.md names each of these but the last. All were seen.
- **A spreadsheet may change the record.** A source with one file `a`, holding `259`, is edition `5831568991960333`, which has more digits than a spreadsheet's number keeps. About one id in 800 looks like a number. A drive named `=1+1` is saved as it is, and a crew's file `x;=1+1;` goes unquoted into a note, where an import that splits at `;` would find a formula.
- **A map that another program changes after its read-back,** keeping its size, goes out on a READY drive, even if the mark hadn't been written yet.
- **A READY drive may hold old files in `lost+found`,** even with `--delete`.
- **A protected mark in a subfolder** still names its old edition after the maps beside it are replaced. The owner has accepted this.
- **A drive that's SET ASIDE can have a true, new mark,** if Ctrl-C comes during the mark's last sync. If it's handed out by its mark, the report has no edition for it.

## 2027-01-07, second review, at e7dd3a3
Four more bugs, each seen in the built program. The code hasn't changed since the review above, so its five are still open.

### What was tried
- 1,200 generated loads of nearly full drives, with hard links and a protected file. Each was ready just when the edition fitted, and none lost a matching map or a protected file.
- 300 loads, of which 268 were killed partway, each then run again. Every map was whole and every mark true.
- Up to 12 laggards among 36 drives, and `--memory` from 72K up. The peak was at most about 7 MiB over the limit.
- Thirteen kinds of change to the source or a drive during a load, a stalled drive that wakes beside a second run, and a source that another run is loading.
- 22 injected faults, such as calls that an older kernel lacks. Limits on open files and file size, extreme dates, odd patterns, 200,000 files in a folder, and 50,000 folders.

Small disks and bad sectors were simulated by changing the answers to system calls. Real USB drives, FAT, second mounts, a disk that's really full and a user other than root still weren't tried.

### Bugs, worst first
1. **A load can delete files that its dry run didn't list, if one drive is inside another.**
   - Input: `maps/north`, an older `d/maps/north`, and the crew's `d/photos/pole.jpg`. Run `fanout maps d/maps d --delete --dry-run`, as when the mount point is named too by mistake. Then run it without `--dry-run`.
   - Right: the load "removes exactly what it listed for removal" (rule 9). NOTES.md lets just one of the two drives load, but it has to be the same one both times.
   - Seen: in 26 of 200 tries, the dry run listed nothing, and said that `d/maps` would load and `d` was set aside. The load did the opposite: it made `d` READY, and removed the photo and all of `d/maps`. In another 42, it kept what had been listed. With `d` named first, the counts were 30 and 44.
2. **A map that's half old and half new goes out as READY, if it's edited through a memory mapping during the load.**
   - Input: `maps/zone` is 1 GiB, and `d` is empty. Another program has the map open, as a database may, and has already made an edit:

         f = open("maps/zone", "r+b"); m = mmap.mmap(f.fileno(), 0)
         m[0] = m[-1] = 1
         load = subprocess.Popen(["fanout", "maps", "d"]); time.sleep(0.2)
         m[0] = m[-1] = 2
         m.flush(); m.close(); f.close(); load.wait()

   - Right: "If anything in the source changes before the shared read ends, no drive is ready" (NOTES.md). README.md says that the check goes by names, sizes and times, but its limits allow no such edit to pass.
   - Seen: READY and exit 0, five times of five. `d/zone` began with 1 and ended with 2, which is neither version. With a map of 16 MiB that was all rewritten, `--memory 8M` and a drive that paused for a second, it got 3 MiB of the old and 13 MiB of the new.
3. **A drive that's far too small loses its old maps, if they have second names or it holds a sparse file.**
   - Input: a drive of 11 MiB has ten old maps of 1 MiB in `by-feeder`, each with a hard link in `by-town`. The source has the same twenty names, each of 1 MiB + 4 KiB. Run `fanout maps d --dry-run`, and then `fanout maps d`.
   - Right: both set it aside "with its old maps intact", as they do if it has no `by-town`. README.md excepts a drive that "only just lacks the room", and this one has 11 MiB for 20.
   - Seen: the dry run said WOULD LOAD. The load ended with `full: it ran out of space`, leaving ten new maps and none of the old. Only the next run said `it needs 9519104 more bytes`.
   - Likewise, with no links, give that drive a sparse 100 MiB file `cache`, and load ten maps of 5 MiB over its ten with `--delete`. The dry run said WOULD LOAD, and the load left two maps.
4. **A drive is never loaded if one of its outdated maps can't be read.**
   - Input: `maps/a` holds `new`. `d/a` holds `old`, and reading it fails, as with a bad sector. The rest of the drive works. This shows the failure, though it would fail reads of a replacement too:

         strace -f -qq -o /dev/null -P $PWD/d/a -e inject=preadv2:error=EIO fanout maps d

   - Right: READY, with 1 copied. "A drive that would be loaded without its outdated maps is loaded with them" (NOTES.md), and this isn't among README.md's limits. If the owner would sooner count it as a failing drive, that rule needs the exception.
   - Seen, with reads failing for the old file's inode alone: SET ASIDE, `d/a: the system reported an error`, in each of three runs, even with `--delete`. When the unreadable map was a byte shorter, the drive was READY at once.

### For the owner to decide
All were seen.
- **A source that another run is still loading is accepted.** While `fanout new stage` paused for two seconds, `fanout stage crew` made `crew` READY with two new maps and two old ones.
- **A source folder that's swapped during the shared read isn't noticed.** After `mv maps maps.old`, with a corrected `maps` put in its place, the run exited 0 with no warning. Replacing a folder inside the source sets the drives aside.
- **A dry run can pass an empty drive that has a third of the room.** It said WOULD LOAD for 300 maps of 200 bytes on 100 free blocks of 4 KiB. The load ran out after 100.
- **Laggards that come back at different times share few reads.** Six that woke 0.7 s apart, with `--memory 16M`, read 1.9 GiB again from a source of 372 MiB.
