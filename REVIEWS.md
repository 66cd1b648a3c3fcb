# Reviews
## 2027-01-07, at b80bd28
Five bugs, each seen in the built program, which is `fanout` below. None left a wrong map on a drive that was marked ready at its top.

### What was tried
- 1,500 generated loads of three drives, each after a dry run, against a separate model of the files and the report. They had odd names, links, patterns and clashes of kind. All agreed.
- Some 45 odd `--report` paths, errors during its save, and the edges of each option.
- Ctrl-C, SIGTERM, SIGHUP, `nohup`, and closed or full output. Ctrl-C with a drive hung in each of 13 kinds of call, and up to 140 hung drives beside a good one. The good one was always ready, and the report was saved.
- Drives inside drives, linked drives, two runs at once, maps of up to 3 GB, and 20,000 maps on 36 drives.

Slow and failing disks were made with strace. Real USB drives, FAT, second mounts, a full disk and a user other than root weren't tried.

### Bugs, worst first
1. **The report can replace a protected file on a slow drive.**
   - Input: `maps` has one map, and `d/hours.csv` is the crew's. Each open on the drive takes 1.5 s, and Ctrl-C comes after 3.5 s:

         strace -f -qq -o /dev/null -P $PWD/d -e inject=openat2:delay_enter=1500ms \
           timeout -s INT 3.5 fanout maps $PWD/d --protect '*.csv' --report d/hours.csv

     It needs no Ctrl-C if the drive is named by a link whose lookup hangs:

         strace -f -qq -o /dev/null -P $PWD/link -e inject=openat2:delay_enter=10s sh -c \
           "ln -s d link; fanout maps $PWD/link --protect '*.csv' --report d/hours.csv --stall-timeout 3s"

   - Right: the report is refused, with exit 2 or 3, and `hours.csv` stays. A protected file is never written to, whatever fails (rule 8), and README.md refuses a FILE inside a drive.
   - Seen: the report replaced `hours.csv`, with no word about `--report`. The first did so with Ctrl-C at 3, 3.5 and 4 s. The second exited with 1.
2. **The report can name an edition that the drive no longer has.**
   - Input: run `fanout maps d e --report r.csv`, where `e` is slow (2 s for each fsync). Once `d` is logged as ready, and while the run waits for `e`, load a corrected edition by `fanout maps2 d --report r.csv`.
   - Right: when it's saved, the report's READY rows have "the edition that their marks name" (the ticket, and rule 10).
   - Seen: both runs called `d` READY. The first ended last, with exit 0, and replaced the true report. It says `d,READY,3c5cd5b5027db899`, while d's mark already said `35a2092c041d4555`.
3. **A load that's cut off leaves a false mark in a subfolder, with nothing protected.**
   - Input: `old` has 5,000 maps. Run `fanout old d/maps`, and then `fanout maps d --delete`, as when the mount point is named by mistake. Press Ctrl-C while it's removing.
   - Right: `d/maps` has no mark once any of its maps has gone (rule 1). The owner only made an exception for a protected mark.
   - Seen: 1,000 maps had gone, and `d/maps/.fanout-ready` still named the old edition.
   - Likewise, if `maps/north` was itself filled by fanout, its mark is copied ahead of its maps. After Ctrl-C, `d/north` was marked ready with one of its two maps.
4. **Good drives are set aside if they have hard links to each other.**
   - Input: `maps` has three maps of 500 MiB. Run `cp -r maps crew1`, make `crew2` to `crew12` by `cp -al crew1 crewN`, and run `fanout maps crew*`. Nothing else has the files open.
   - Right: 12 of 12 are ready, as they are with plain copies. NOTES.md says that hard links don't count unless they're to the source, and the ticket on linked copies says that links between drives load.
   - Seen: 11, 11, 10, 11 and 10 of 12 in five runs, and not always the same drives. The note was like `m1 can't be read from the drive itself: it stays in the cache, as if another program has it open`. One map of 200 MiB on 36 drives gave as few as 28. Maps of 20 MiB were fine.
5. **Many small maps on dozens of drives take minutes of CPU.**
   - Input: 20,000 maps of a few bytes, in 200 folders, and 36 empty drives on tmpfs, so that no drive is the limit. The machine has four cores.
   - Right: seconds. A Python loop on one core writes, syncs, renames, reads back and hashes the same files in 9 s.
   - Seen: 153 s, with 7 minutes of CPU. With nothing to copy it took 198 s, and a dry run 73 s. The time grows with the drives: 5 s for one, and 27 s for six.

### For the owner to decide
README.md or NOTES.md names each of these but the last. All were seen.
- **A spreadsheet may change the record.** A source with one file `a`, holding `259`, is edition `5831568991960333`, which has more digits than a spreadsheet's number keeps. About one id in 800 looks like a number. A drive named `=1+1` is saved as it is, and a crew's file `x;=1+1;` goes unquoted into a note, where an import that splits at `;` would find a formula.
- **A map that another program changes after its read-back,** keeping its size, goes out on a READY drive, even if the mark hadn't been written yet.
- **A READY drive may hold old files in `lost+found`,** even with `--delete`.
- **A protected mark in a subfolder** still names its old edition after the maps beside it are replaced. The owner has accepted this.
- **A drive that's SET ASIDE can have a true, new mark,** if Ctrl-C comes during the mark's last sync. If it's handed out by its mark, the report has no edition for it.
