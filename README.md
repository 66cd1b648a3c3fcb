# fanout
Copies a tree to many drives at once from one shared read, and says which drives are ready to hand out. It's for Linux.

    stet build                      # needs a C compiler; keep tmp/main.foreign beside tmp/main

    mkdir -p tmp/maps tmp/crew1 tmp/crew2
    echo 'feeder 12' > tmp/maps/north
    echo 'retired' > tmp/crew2/south
    tmp/main tmp/maps tmp/crew1 tmp/crew2 tmp/crew3 --delete

It logs each drive as it finishes, and then prints:

    Edition 9ba7f2c3297062a0: 1 file, 10 B

    DRIVE      STATE      COPIED  BYTES  KEPT  REMOVED  NOTE
    tmp/crew1  READY           1   10 B     0        0
    tmp/crew2  READY           1   10 B     0        1
    tmp/crew3  SET ASIDE       0    0 B     0        0  tmp/crew3: no such file or folder

    Ready to hand out: 2 of 3

| Option | Default | |
|-|-|-|
| `--delete` | | Removes whatever the source doesn't have, such as retired maps, from each drive. Without it they stay, and such a drive is set aside. |
| `--protect PATTERN` | | Keeps what matches, if the source doesn't have it. It may be repeated, and applies to this run alone. |
| `--dry-run` | | Lists what would be removed or protected, prints the table that a load would, and changes nothing. |
| `--report FILE` | | Also saves the table for a spreadsheet, with each READY drive's edition. |
| `--memory SIZE` | 256M | The most file data to buffer. It has to be at least 24K for each drive, and 24K more. |
| `--patience DURATION` | 2s | How long to wait for slow drives before leaving them behind. |
| `--stall-timeout DURATION` | 60s | Sets a drive aside if one step, such as a write or a sync, takes this long. |

The exit code is 0 if every drive is ready (or in a dry run, would load), 1 if any is set aside, 2 for a wrong option or a source that can't be used, and 3 if the table couldn't be printed or the report couldn't be saved. Once the source has been listed and the options checked, Ctrl-C still prints the table and saves the report. It's always safe to run it again, and that writes only the files that still differ.

Name a folder on each drive, such as /media/crew1/maps, and not its mount point. Then a drive that isn't mounted is set aside as missing.

If the kernel is stuck on a dead drive, the table is still printed, but the process may not end until that drive is unplugged.

## Protecting the crews' files
    tmp/main maps crew1 --delete --protect '*.jpg' --protect 'field notes' --dry-run

    Edition b2da7523de09dae4: 2 files, 20 B

    crew1: protect south
    crew1: remove south/f30.pdf
    crew1: protect south/pole.jpg

    DRIVE  STATE       COPIED  BYTES  KEPT  REMOVED  NOTE
    crew1  WOULD LOAD       1   10 B     1        1  2 protected

    Would load: 1 of 1. Nothing was changed.

Run it again without `--dry-run` to load the drive. The list has only the drives that would load.

- In a pattern, `*` matches any characters but `/`, even a leading dot. ASCII letters match either case, and all else is literal. One trailing `/` is dropped. An empty pattern, or an empty, `.` or `..` part, is a wrong option. If a pattern starts with a dash, join it to the option, as in `--protect=-old`.
- A pattern with no `/` matches a whole name at any depth. Any other, such as `/todo` or `north/*.txt`, matches a whole path from the drive's folder.
- Only what the source lacks can be protected, so a map is loaded whatever it matches. Such a thing is protected if it, or a folder above it, matches. So is a folder that holds something protected, though its other contents aren't.
- Protected things stay, with or without `--delete`, and a READY drive's note counts them, folders too. If the source needs the name of one, the drive is set aside with all its files.
- **A protected mark may no longer be true.** If a subfolder was once loaded as a drive of its own, a pattern such as `.*` keeps its `.fanout-ready`, even when the maps beside it are replaced or removed. Go by the mark at the top of the drive's folder.

## Saving a record of a load
    tmp/main maps 'truck 4, north' 'truck 5' --report records/jan.csv

Whenever a load gets as far as its table, even with drives set aside, this replaces the file with:

    drive,state,edition,copied,bytes,kept,removed,note
    "truck 4, north",READY,c806ea01795f3304,1,1500,0,0,
    truck 5,SET ASIDE,,0,0,0,0,"the source doesn't have 4"" duct.pdf (--delete removes it)"

- The rows are the table's, but `bytes` is exact, and a READY drive has its edition. A field is only quoted if it has a comma, a double quote or a line break.
- It's a wrong option if FILE is empty text, a folder or a special file, if its folder doesn't exist, or with `--dry-run`. So it is if FILE is inside the source or a drive, where it could replace a map or make a mark false.
- While a drive's lookup hangs or fails, the report may be saved under a new name, but replaces no file (see Limits).
- If it can't be saved at the end, the table is still printed, and the exit code is 3. FILE is always as it was, or holds the whole new report.
- Import `drive`, `edition` and `note` as text. Otherwise a spreadsheet may take an id such as `1234567890123e45` for a number, or a name that starts with `=` for a formula. Split only at commas, since a `;` in a name isn't quoted.

## Limits
### The source
- An edit is noticed by a file's size and times. One that's made through a memory mapping only moves those if the page had been saved, so a load first syncs each of the source's files. A very large file that was only just written may take longer than `--stall-timeout` to sync, and the source is then refused.
- **An edit through a memory mapping can't be detected** if the source is on tmpfs, ramfs or hugetlbfs, which never save a page, or on a share or a FUSE file system that doesn't move a file's times at once, as when the editor is on another machine. A map may then go out half old and half new, so close the editor first. A dry run doesn't sync, and may miss such an edit on any disk.
- No edit is noticed if it leaves the times as they were, as it can within two seconds of the last on FAT, or a few milliseconds before Linux 6.13. Nor is one that stays half done for the whole of the shared read, or a source that an earlier run left half loaded when it was cut off.
- If the source's folder is renamed during a load, and another is put in its place, the load goes on with the old one.

### The drives
- Drives wait up to two seconds for each other to say where they are, so a hung one starts the rest that much later. One that hasn't answered, or whose lookup failed, is only known to be inside another if its name shows that, as `d/maps` does beside `d`. If it doesn't, as with a link, the outer drive or the later name is loaded, and the slow one is set aside. A dry run and a load may then differ.
- A drive isn't inside another just because it's named by a link that's there. If `--delete` removes that link, the drive is set aside, though its dry run said that it would load.
- Each drive needs about eight open files. Those that don't get them under `ulimit -n` are set aside, or all of them if the source doesn't. A `ulimit -f` below 516 KiB sets aside every drive that would be read back, since the call that drops the cache needs a file of that size in memory. The runtime logs such a call as a panic, but the run goes on. With fewer than about 20 open files, the report can't be saved.
- `--memory` covers buffered file data alone. The list of files and the program itself come on top. So does the kernel's cache, where each drive has at most 8 MiB that isn't yet synced.
- Any existing folder may be a drive, so an empty mount point with no drive in it is loaded like any other folder.
- A drive may be ready when the kernel won't say whether it has dropped a file's cache. That's so before Linux 6.5, and for a file that the user neither owns nor may write. A map that another program has mapped is then read back from memory, so close any map viewer first.
- Drives that have hard links to each other's large maps keep them in the cache for each other, so some may be set aside. Load those one at a time.
- A map that another program changes after its read-back, keeping its size, goes out on a READY drive.
- If a run is killed, or its sync fails, just as it has removed a subfolder's mark, the next run doesn't know to sync that removal first. On a disk with no journal, a power cut during that run could bring the mark back.
- A READY drive may hold old files in `lost+found`, even with `--delete`.
- A drive that's SET ASIDE can have a true, new mark, if Ctrl-C comes during the mark's last sync. The report has no edition for it.
- Room is judged for each drive alone, by the free space that it reports. A quota, or another drive on the same disk, can still make it run out. So can a file system that compresses or packs its files, or needs new space to write over one, and an old map that has more space reserved than its size.
- An old map with two names, or a sparse file, counts as more room than it frees. So a drive that's far too small may pass the survey and a dry run, and then lose old maps before it runs out.
- An outdated map of the same size that can't be read sets its drive aside on every run. Remove it by hand.
- An old map that the user neither owns nor may write can't be written over. If room is tight it's removed, and there has to be room for the part before its first difference. Otherwise the drive is set aside as full, and the next run loads it.
- A dry run doesn't write or read back, so it can't foresee a drive that's read-only or faulty, one that only just lacks the room, a map that stays in the cache, or source names that a drive refuses or can't tell from each other or from the mark's. It may also pass an empty drive that has too few blocks for many small maps. Its reads may move a file's access time.
- If every drive is set aside before the source has been read, the first line says `Unfinished edition`. That depends on timing, as the notes on falling behind do, so a dry run and a load may differ there.
- Protection goes by what the survey finds. A file that another program puts on a drive during a load may be replaced, if the drive takes its name for a map's.
- Many small maps are slow to load onto many drives: 20,000 on 36 drives take minutes.
- Laggards that come back at different times share few of their reads, so the source may be read several times over.

### The report
- If a drive hasn't said where it is within two seconds of the save, or its lookup fails for any reason but that it's missing, any file could be on it. The report then replaces no file, and the exit code is 3. It's still saved under a new name, which may turn out to be inside that drive if it was named by a link or a relative path.
- The report names the edition that this run put on each drive. Another run may have loaded a drive again by the time that it's saved.
- The report is written to a hidden file beside FILE, and then renamed. A kill or a hung disk may leave that file until the next save. On a disk with no journal, such as FAT, a power cut during the rename can lose both reports.
- If the report's own disk hangs, the load starts a stall timeout late, and the table waits for another.
- A report that's named by way of a second mount of a drive isn't recognized as inside it, unless that mount shows the drive's mark.

## How it works
1. **Survey.** The source is listed, checked for another run's locks and synced. A drive that holds another named drive, or that was named before, is set aside untouched. Each other drive's names and sizes are compared with the source's, and what the source lacks is sorted into protected and not. One that has a hard link to a file of the source, as after `cp -al`, isn't a copy, and is set aside. One that can't hold the edition's files is set aside with its old maps intact. One that only just lacks the room may find out as it's written, after some old maps have gone.
2. **Shared read.** The source is read once, into a window of recent chunks, and the SHA-256 of each file defines the edition. A drive compares the files that it may already have with the stream, and writes the others under a temporary name. If there's no room for two copies of a map that differs, the old one takes that name and is written over, so a failure may leave that map missing.
3. **Catch-up.** A drive that's a whole window behind, while another waits for data, is left behind once the patience runs out. Such drives read the source again, share those reads, and rejoin if they reach the window.
4. **Read-back.** Every file is synced, dropped from the kernel's cache, and read from the drive. If they all match, the drive gets a file `.fanout-ready` that names the edition.

A dry run takes the first three steps, and only counts what it would write or remove. Each drive's system calls run on other threads, under a watchdog. Dropping the cache takes a little C, in src/page_cache.c, which run inside the program.

## What's proved
The numbers are those of the rules in NOTES.md. The proofs are about the calls that the program makes. They tell files and folders apart by name, and trust the kernel and the C call to do as they're asked. They say what can't happen, and don't promise that a good drive becomes ready.

Several rules rest on three jobs that are only tested:
- Finding the files and folders in the source and on each drive. At the top of each, that skips `lost+found`, `System Volume Information` and the program's own two files, which are the mark and the temporary file. Recognizing a mark in a subfolder is part of it.
- Matching the `--protect` patterns.
- Keeping the report out of the source and the drives. What's proved of rules 1, 6, 7 and 8 doesn't cover the report's save.

1. **A ready drive has been read back.**
   - Before the mark is written, each of the source's files and folders is synced on that drive. Then the kernel is asked to drop each file from its cache, and the file is read back and matches the edition's SHA-256. If the kernel won't say whether it dropped the file, it's taken to have done so (see Limits).
   - A survey of that drive must also have found each file at the source's size, each folder, and nothing else but what a pattern covers and the folders that hold it.
   - A run changes no map after the read-back, and none before the old mark's removal has been synced. That's the mark at the top of the drive's folder. Keeping other runs out of the drive is only tested. If another program changes a map after it has been read back, and keeps its size, that isn't noticed.
   - A mark in one of the source's subfolders is never listed as a map. The step that clears a drive removes and syncs all the unprotected marks that its survey finds, before it makes or removes anything else but the temporary file. That the outer ones go first, and that the copying comes after that step, are only tested.
   - Each drive has its own row, which says READY only if that drive was marked in this run. Another run may load it again before this one prints its table or saves its report. A run that loads drives returns 0 only if they were all marked, and a dry run only if every row says WOULD LOAD. The rest of the table, and printing it, are only tested.
2. **A run has at most one edition.** It's only made once every chunk has been read, and the source has then been listed again with the same names, sizes and times. Before a load reads anything, it has asked for a sync of each listed file, and the check for other runs has passed since the listing. That the sync makes an edit through a mapping show, and that the check finds another run, are only tested. The edition is made from the same bytes that the shared read offers to the drives. Working out each file's SHA-256 from them is only tested, and so is giving different editions different ids.
3. **One drive doesn't hold up the rest.**
   - A drive's failure isn't passed on to the others' tasks, and the shared read is always told when a drive has gone. That a panic in the call into C only sets its drive aside is only tested. Any other, which only a bug should cause, would still end the whole run.
   - That drives wait no more than two seconds for each other's lookups is only tested.
   - While a drive is waiting for data, the shared read is only told to wait a limited time for a slower one. That's at most `--patience` at once, and in all at most `--patience` plus a tenth of the run so far. That it waits no longer than it's told to is only tested.
   - A drive's stall timer is paused while it waits for something else, such as the source, and is always started again. That a stalled drive is set aside in time is only tested.
4. **The buffers fit.**
   - `--memory` is divided so that both shared buffers, and three chunks for each drive and for the source, fit the limit. The shared buffers never outgrow their parts, and a drive lets go of one chunk of the stream before it takes the next. That it holds no more than three chunks in all is only measured.
   - A map that's being written never has more than 8 MiB unsynced. That no single write is larger than that is checked on every call, as is the size of each chunk that's buffered.
5. **The source is read once.** The shared read reads each byte of each listed file at most once, in order. A drive only reads the source itself for a chunk that has left the window, and that it didn't find in the catch-up group's buffer. How much that group manages to share is only tested.
6. **No map is half written.**
   - A map is written under the temporary name, with no gaps, from its start or from where the old copy was found to differ. It gets its own name only when it has been written up to the source's size, no write or sync of it has failed, and it has been synced since its last write. Its contents are checked later, by the read-back, if the drive gets that far.
   - An old map is only written over if its room was judged tight, a read of it has differed from the source's bytes, it had just one name, and its move to the temporary name has been synced. Judging the room, and that a power cut can't bring back a name that it had before, are only tested.
   - That a map which already matches is never removed or rewritten is only tested.
7. **The source is left alone.**
   - Apart from the report and the sync of the source, files are only changed through a drive's own folder, once that's known not to be one of the source's folders. Until the same is known of every folder on the drive, only the program's own two files are removed. The further check that their paths don't overlap is only tested.
   - Those two files are each checked for being a hard link to a file of the source before they're removed, and so is every file that's found on the drive before anything else is changed. Recognizing such a link is only tested.
   - Without `--delete`, all that's removed or replaced is the program's own two files, and files whose names the source has. With it, the step that removes the rest takes only what the survey lists, and the survey never lists a file or a folder that the source has.
   - A drive that's judged too small loses no map before the copying starts. Judging that, and then keeping the drive out of the copying, are only tested.
8. **Protected things stay.**
   - Nothing that a pattern covers is removed, unless it has the name of one of the source's files or of the program's own two. Only those names are ever renamed or replaced, and only the temporary file is written to. Keeping the folders that hold protected things is only tested.
   - No map is removed, written or renamed until the survey's protected things have been checked, and none has the exact name of one of the source's files or folders. Recognizing another spelling of such a name, or of the program's own two, and leaving protected files out of the room, are only tested.
9. **A dry run changes nothing.** It only opens, locks and reads, and drops files from the kernel's cache. When a load's removal step succeeds, it has removed just what its survey listed. Neither opens a drive until it has passed the check for other drives inside it. That check, and that a dry run's list and table are the same as the load's, are only tested.
10. **The report agrees with the table.** Both are made from the same run. Each drive has its own row, in the same order and with the same state. A READY row has the edition that this run wrote in that drive's mark, and no other row has one. The other columns, and laying out the rows as CSV, are only tested.
11. **The report is old or whole.**
    - It's only written by the library's atomic, synced save, which is trusted, and only to the file that `--report` names. On FAT, a power cut can still lose it (see Limits). A dry run, or a run that returns 2, never saves it.
    - The save is tried before the table is printed, and the run returns 3 if it fails.
    - A check of its place is run before any drive is touched, and again before the save. A file is only replaced if the second had every drive down as found or as missing. Looking the drives up, and that those checks refuse a wrong place, are only tested.

## What's only tested
- **On a simulated machine:** stalled, slow, full and corrupting drives; a drive that ignores case, or that somebody changes during the run; a source that changes or hangs; hard links among the source and the drives; overlapping folders, in any order, and several runs at once on folders inside each other or on each other's source; marks in subfolders, with the power cut at any point; generated trees and older sets; generated patterns, against a plain matcher; a dry run and then a load of generated trees with protected things, against a plain model; nearly full drives, each compared with one that lacks its outdated maps; reports that lead into the source or a drive, that two runs save at once, or whose disk is full or hangs; and a kill, a power cut or an error at each file operation.
- **On the built program,** in test/: each kind of system call hanging or failing, and the order of the real writes, syncs, reads and renames, both by way of strace; a drive that's swapped during the run; a linked copy of the source; a dry run and a load of 20,000 photos and retired maps; a map that another program has mapped, on a drive or in the source; a drive whose lookup is slow, hangs or fails; low limits on open files, file size and threads; paths too long for one call; reports with odd names, read back by another CSV reader; a drive with too few blocks, and one with no room for a second copy; and 36 drives, with the kernel's own counts of peak memory, of bytes read, and of bytes that came from the disk. A script skips itself if the machine lacks what it needs, such as strace or Linux 6.5.

It hasn't been tried on real USB drives, FAT, exFAT, a disk that's really full or a real bind mount. Only the files' contents are dropped from the kernel's cache, and not the folders. A cache inside the drive itself, or below a FUSE file system, is beyond its reach.
