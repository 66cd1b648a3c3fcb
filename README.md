# fanout
Before storm season, an electric utility has to put its current circuit maps on dozens of crew drives, each of which holds a different older set. fanout loads them all at once, and tells you which ones can be handed out. It runs on Linux.

It reads the maps once for all the drives that keep up, and writes only the files that differ. A slow drive catches up later, and a full or failing one is set aside, so neither stops the rest. A drive is only called ready once every map has been read back from it.

## Loading the drives
Run these examples in order, from the project's folder.

### 1. Build it, and make some drives to practice on
The build needs a C compiler. If you move tmp/main, keep tmp/main.foreign beside it.

    $ stet build

A drive is just a folder. Here crew1 has an outdated map, a retired map and a crew's photo. crew2 is empty, and crew3 won't exist, as if it weren't plugged in.

    $ mkdir -p tmp/maps/north tmp/crew1/south tmp/crew2 tmp/records
    $ echo 'feeder 11' > tmp/maps/east.pdf
    $ echo 'feeder 12' > tmp/maps/north/f12.pdf
    $ echo 'feeder 10' > tmp/crew1/east.pdf
    $ echo 'retired' > tmp/crew1/south/f30.pdf
    $ echo 'pole 30' > tmp/crew1/south/pole.jpg

With real drives, name a folder on each, such as /media/crew1/maps, and not its mount point. Then a drive that isn't mounted is set aside as missing.

### 2. See what a load would do
Name the source first, and then the drives. `--delete` removes whatever the source doesn't have, so try it with `--dry-run`, which changes nothing.

    $ tmp/main tmp/maps tmp/crew1 tmp/crew2 tmp/crew3 --delete --dry-run
    Edition b2da7523de09dae4: 2 files, 20 B

    tmp/crew1: remove south
    tmp/crew1: remove south/f30.pdf
    tmp/crew1: remove south/pole.jpg

    DRIVE      STATE       COPIED  BYTES  KEPT  REMOVED  NOTE
    tmp/crew1  WOULD LOAD       2   20 B     0        3
    tmp/crew2  WOULD LOAD       2   20 B     0        0
    tmp/crew3  SET ASIDE        0    0 B     0        0  tmp/crew3: no such file or folder

    Would load: 2 of 3. Nothing was changed.

The *edition* is an id for the source's exact names and contents. The list below it covers only the drives that would load, and shows that the crew would lose its photo.

### 3. Protect the crews' files

    $ tmp/main tmp/maps tmp/crew1 --delete --protect '*.jpg' --dry-run
    Edition b2da7523de09dae4: 2 files, 20 B

    tmp/crew1: protect south
    tmp/crew1: remove south/f30.pdf
    tmp/crew1: protect south/pole.jpg

    DRIVE      STATE       COPIED  BYTES  KEPT  REMOVED  NOTE
    tmp/crew1  WOULD LOAD       2   20 B     0        1  2 protected

    Would load: 1 of 1. Nothing was changed.

### 4. Load the drives, and save a report

    $ tmp/main tmp/maps tmp/crew1 tmp/crew2 tmp/crew3 --delete --protect '*.jpg' --report tmp/records/jan.csv
    Edition b2da7523de09dae4: 2 files, 20 B

    DRIVE      STATE      COPIED  BYTES  KEPT  REMOVED  NOTE
    tmp/crew1  READY           2   20 B     0        1  2 protected
    tmp/crew2  READY           2   20 B     0        0
    tmp/crew3  SET ASIDE       0    0 B     0        0  tmp/crew3: no such file or folder

    Ready to hand out: 2 of 3

Each drive is also logged as it finishes. Hand out those that are READY. Each has a *mark*, which is a file that names its edition, and the report keeps a record for a spreadsheet.

    $ cat tmp/crew1/.fanout-ready
    edition b2da7523de09dae4
    $ cat tmp/records/jan.csv
    drive,state,edition,copied,bytes,kept,removed,note
    tmp/crew1,READY,b2da7523de09dae4,2,20,0,1,2 protected
    tmp/crew2,READY,b2da7523de09dae4,2,20,0,0,
    tmp/crew3,SET ASIDE,,0,0,0,0,tmp/crew3: no such file or folder

If a drive is SET ASIDE, fix what its note says and run the command again. That's always safe, and it writes only the files that still differ. Once the source has been listed and the options checked, Ctrl-C still prints the table and saves the report.

## Options
| Option | Default | What it does |
|-|-|-|
| `--delete` | | Removes whatever the source doesn't have. Without it, a drive that has such things keeps them and is set aside. |
| `--protect PATTERN` | | Keeps what matches, in this run alone. You can repeat it. |
| `--dry-run` | | Says what a load would do, and changes nothing. |
| `--report FILE` | | Also saves the table as CSV, replacing FILE. |
| `--memory SIZE` | 256M | Limits the file data that's buffered. It has to be at least 24K for each drive, and 24K more. |
| `--patience DURATION` | 2s | Says how long to wait for slow drives before leaving them to catch up. |
| `--stall-timeout DURATION` | 60s | Sets a drive aside if one step, such as a write, takes this long. |

| Exit code | What it means |
|-|-|
| 0 | Every drive is ready or, in a dry run, would load. |
| 1 | At least one drive was set aside. |
| 2 | An option is wrong, or the source can't be used. |
| 3 | The table couldn't be printed, or the report couldn't be saved. |

### Patterns
- `*` matches any characters but `/`, even a leading dot. ASCII letters match either case, and everything else is literal.
- A pattern with no `/` matches a whole name at any depth. Any other, such as `/todo` or `north/*.txt`, matches a whole path from the drive's folder. One trailing `/` is dropped first.
- An empty pattern, or one with an empty, `.` or `..` part, is a wrong option. If a pattern starts with a dash, write it as in `--protect=-old`.
- Only what the source lacks can be protected, so a map is loaded whatever it matches. A thing is protected if it, or a folder above it, matches. So is a folder that holds something protected, though its other contents aren't.
- Protected things stay with or without `--delete`, and the note counts them, including folders. If the source needs the name of one, the drive is set aside with all its files.

### The report
- It's saved whenever a load gets as far as its table. If the save fails, the table is still printed.
- It has the table's rows, with exact bytes and each READY drive's edition. A field is only quoted if it has a comma, a double quote or a line break.
- `--report` is a wrong option with `--dry-run`, or if FILE is empty text, a folder or a special file. FILE's folder has to exist, and has to be outside the source and the drives.

## Limits
### Those that you're likeliest to meet
- Any existing folder may be a drive, so an empty mount point is loaded even if no drive is in it.
- Many small maps are slow to load onto many drives. 20,000 maps on 36 drives take minutes.
- A dry run doesn't write or read back, so it can't foresee a drive that's read-only or faulty, a map that stays in the kernel's cache, or names that a drive refuses or can't tell from each other or from the mark's. It may pass a drive that only just lacks the room, or an empty one with too few blocks for many small maps. Its reads may move a file's access time.
- A drive that only just lacks the room may find out as it's written, after some old maps have gone. If there's no room for two copies of a map, a failure may leave that map missing.
- A spreadsheet may take an edition such as `1234567890123e45` for a number, or a name that starts with `=` for a formula. Import `drive`, `edition` and `note` as text, and split only at commas, since a `;` isn't quoted.
- If the kernel is stuck on a dead drive, the table is still printed, but the program may not end until you unplug that drive.
- **Close any map editor first.** An edit that's made through a memory mapping can't be detected if the source is on tmpfs, ramfs or hugetlbfs, or on a share or a FUSE file system that doesn't move a file's times at once, as when the editor is on another machine. A map may then go out half old and half new. A dry run may miss such an edit on any disk.
- **Close any map viewer too.** Before Linux 6.5, or for a file that you neither own nor may write, the kernel won't say whether it has dropped the file from its cache. A map that another program has mapped is then read back from memory, and its drive may still be READY.
- Each drive needs about eight open files. Those that don't get them under `ulimit -n` are set aside, and all are if the source doesn't. With fewer than about 20, the report can't be saved.
- `--memory` covers only buffered file data. The list of files and the program itself come on top. So does the kernel's cache, where each drive has at most 8 MiB that isn't yet synced.
- Slow drives that come back at different times share few of their reads, so the source may be read several times over.

### Room and old maps
- Room is judged for each drive alone, by the free space that it reports. It can still run out because of a quota, another drive on the same disk, or an old map with more space reserved than its size. So can a file system that compresses or packs its files, or needs new space to write over one.
- An old map with two names, or a sparse file, counts as more room than it frees. So a drive that's far too small may pass a dry run, and then lose old maps before it runs out.
- If an outdated map of the same size can't be read, its drive is set aside on every run. Remove the map by hand.
- An old map that you neither own nor may write can't be written over. If room is tight it's removed, and there has to be room for the part before its first difference. Otherwise the drive is set aside as full, and the next run loads it.
- Drives that have hard links to each other's large maps keep them in the cache for each other, so some may be set aside. Load those one at a time.

### What READY and a mark don't tell you
- A READY drive may hold old files in `lost+found`, even with `--delete`.
- If a subfolder was once loaded as a drive of its own, a pattern such as `.*` protects its mark, even when the maps beside it change. Go by the mark at the top of the drive's folder.
- If another program changes a map after its read-back and keeps its size, the drive is still READY. A protected file that another program adds during a load may be replaced, if the drive takes its name for a map's.
- The read-back can't get past a cache inside the drive itself, or below a FUSE file system. Folders aren't dropped from the kernel's cache.
- A drive that's SET ASIDE can have a true, new mark, if Ctrl-C comes during the mark's last sync. The report has no edition for it.
- If a run is killed, or its sync fails, just as it has removed a subfolder's mark, the next run doesn't sync that removal first. On a disk with no journal, a power cut during that run could bring the mark back.

### Changes to the source
- An edit is noticed by a file's size and times. So it's missed if it leaves them as they were, as it can within two seconds of the last edit on FAT, or a few milliseconds before Linux 6.13.
- An edit that stays half done for as long as the source is being read isn't noticed. Nor is a source that an earlier run left half loaded when it was cut off.
- A load first syncs each of the source's files. A very large one that was only just written may take longer than `--stall-timeout`, and the source is then refused.
- If the source's folder is renamed during a load, and another is put in its place, the load goes on with the old one.

### Saving the report
- If a drive doesn't say where it is within two seconds of the save, or its lookup fails for any reason but that it's missing, any file could be on it. The report then replaces no file, and the exit code is 3. If FILE is a new name it's still saved, and may turn out to be inside that drive if the drive was named by a link or a relative path.
- The table and the report say what this run put on each drive. Another run may have loaded a drive again since.
- The report is written to a hidden file beside FILE, and then renamed. A kill or a hung disk may leave that file until the next save. On a disk with no journal, such as FAT, a power cut during the rename can lose both reports.
- If the report's own disk hangs, the load starts one stall timeout late, and the table waits for another.
- If FILE is named by way of a second mount of a drive, it's only recognized as inside the drive if that mount shows the drive's mark.

### Rarer cases
- Drives wait up to two seconds for each other to say where they are, so a hung one starts the rest that much later. One that hasn't answered, or whose lookup failed, is only known to be inside another if its name shows that, as `d/maps` does beside `d`. Otherwise the outer drive or the later name is loaded, and the slow one is set aside. A dry run and a load may then differ.
- A drive that's inside another, or is the same folder, isn't recognized if it's named by way of a second mount.
- A drive may be named by a link that's on another drive. If `--delete` removes that link, the drive is set aside, though its dry run said that it would load.
- If every drive is set aside before the source has been read, the first line says `Unfinished edition`. That depends on timing, as the notes on falling behind do, so a dry run and a load may differ there.
- A `ulimit -f` below 516 KiB sets aside every drive that would be read back. The log then shows a panic, but the run goes on.

## How it works
1. **It surveys the drives.** The source is listed, and each drive's names and sizes are compared with it. A drive that can't be loaded is set aside with its old maps (src/admission.stet). The others are cleared of what has to go (src/clearing.stet).
2. **It reads the source once.** The drives share that read, and each writes the maps that differ under a temporary name (src/feed.stet and src/copying.stet).
3. **Slow drives catch up.** A drive that holds up another for longer than the patience is left behind. Such drives read the source again, share those reads, and rejoin if they can (src/relay.stet).
4. **It reads each drive back.** Every map is synced, dropped from the kernel's cache by a little C, and read from the drive. If they all match, the drive gets its mark (src/ready.stet).

A dry run takes the first three steps, but only counts what it would write or remove (src/preview.stet). src/main.stet has the order of a whole run, and NOTES.md has the finer rules.

## What's proved, and what's only tested
`stet prove` shows that the statements in the left column hold for every input. The proofs are about the calls that the program makes. They tell files apart by name, and trust the kernel and the C code to do as they're asked. They say what can't happen, and don't promise that a good drive becomes ready.

They rest on three jobs that are only tested: finding the files and marks in the source and on each drive, matching patterns, and keeping the report out of the source and the drives. What they say of changes to files leaves out the report's own save.

| What's proved | What's only tested |
|-|-|
| **A READY drive has been read back.** Each map was synced, the kernel was asked to drop it from its cache, and it was read back and matched the edition. Nothing else was found there that isn't protected. | Other runs are kept out of the drive. |
| **A load doesn't change maps under a mark.** It removes the drive's old mark for good before any map changes, and changes none after the read-back. When it clears a drive, the unprotected marks in subfolders go first. | Outer marks go before inner ones, and the copying only starts after the clearing. |
| **The table, the report and the exit code agree.** A row says READY only if this run marked that drive, and the report gives that mark's edition. The exit code is only 0 if every drive was marked or, in a dry run, would load. | The other columns and the layout are right. |
| **A run has at most one edition.** It's made from the bytes that the drives are offered, after the source has been listed again with the same names, sizes and times. Before a load reads the source, it asks to sync it and checks for other runs. | The hashes and the id are right, and those two steps catch an edit or another run. |
| **One drive's failure isn't passed to the others.** While a drive needs data, the wait for slower ones is set to at most the patience at a time, and in all to that plus a tenth of the run so far. | Waits and stalls really end on time. A panic in the C call only sets one drive aside, though any other would end the run. |
| **The buffers fit in `--memory`,** allowing three chunks of data for each drive and the source. A map that's being written has at most 8 MiB unsynced. The size of each chunk and write is checked on every call. | A drive holds no more than three chunks. |
| **The shared read takes each byte at most once.** A drive only goes back to the source for data that the shared buffers didn't give it. | Slow drives share what they read again. |
| **No map is left half written.** A map only gets its name once it's written in full and synced. An old one is only written over under the temporary name, when room was judged tight, it was seen to differ and it had no other name. | Room is judged rightly, a map that matches is never rewritten, and a power cut can't bring back a map's other names. |
| **The source is left alone,** apart from being synced. Files are only changed through a drive's folder, and no map is touched until everything found on that drive has been checked against the source. | Hard links, and paths that overlap, are recognized. |
| **Deleting needs `--delete`.** Without it, only the mark, the temporary file and old copies of maps are removed. A drive that's judged too small loses no map before the copying starts. | A drive that's too small is recognized, and kept out of the copying. |
| **Protected things stay.** Nothing that a pattern covers is removed or changed, unless it has the name of a map, the mark or the temporary file. No map is touched if something protected has the exact name of a file or a folder in the source. | Other spellings of those names are recognized. Folders that hold protected things stay, and protected files don't count as room. |
| **A dry run changes nothing.** It only opens, locks and reads files, and drops them from the cache. | Its list and table match the load's, even for drives that overlap. |
| **The report is old or whole,** trusting the library's atomic save. A dry run or a run that exits with 2 never saves it, and a failed save gives 3. Its place is checked before the load and before the save, and it only replaces a file if every drive was found or known to be missing. | The drives are looked up rightly, and the checks refuse a wrong place. |

### The tests
`stet test` runs the program on a simulated machine. That has stalled, slow, full and corrupting drives, a source that changes or hangs, hard links, overlapping folders and several runs at once. It tries a kill, a power cut or an error at each file operation, and compares generated trees and patterns with plain models.

`stet test --scripts` also runs the built program on a real disk, by the scripts in test/. They hang or fail its system calls, check their order, and measure the memory and reads of a load of 36 drives. One runs the examples on this page. A script skips itself if the machine lacks what it needs, such as strace or Linux 6.5.

The program hasn't been tried on real USB drives, FAT, exFAT, a disk that's really full or a real second mount, or by a user other than root.
