# Notes
## Rules that must always hold
1. A drive is marked ready only when every file has been read back from it and matches the edition, and it holds nothing else that isn't protected. A subfolder's unprotected mark is gone for good before anything else under that folder changes. README.md gives limits for caches, `lost+found`, changes by another program and a run that's killed.
2. All the ready drives of a run hold the same edition, and none holds a mix of two, even if somebody changes the source meanwhile. README.md gives limits for edits that can't be noticed.
3. A stalled, slow, full or failing drive never stops the others from finishing. README.md gives limits for drives that share a disk, hard links or too few open files.
4. Buffered file data stays within the memory limit. README.md says what that leaves out.
5. Each file is read from the source once for all the drives that keep up.
6. However tight the room, and whatever fails, each map on a drive is whole and old, whole and new, or missing. One that already matched is never removed or rewritten.
7. No file of the source is ever changed, not even in its count of links, and nothing that the source lacks is deleted from a drive without `--delete`.
8. A protected file is never removed, renamed, replaced or written to, however tight the room and whatever fails. README.md gives a limit for one that's added during a load.
9. A dry run changes nothing. If nothing else changes or fails, the real run then removes exactly what it listed for removal. README.md gives limits for access times, for what a dry run can't foresee, and for drives that are slow to answer or named by a link.
10. The report says READY for exactly the drives that the table does, with the edition that their marks name. README.md gives a limit for a drive that another run has loaded since.
11. Whatever fails, the report's file is as it was or holds the whole new report. No run that exits 2 creates or changes it. README.md gives a limit for a disk with no journal.
12. A report never goes inside the source or a drive. README.md gives limits for a second mount, and for a drive whose lookup hangs or fails.

## Other rules
### The source
- Only names and contents are copied, including empty folders. Times, owners and modes aren't, so a new file gets the umask's mode.
- A source is refused before any drive is touched if it has a link, a special file, an unreadable file or no files at all, or if its sync fails. A dry run doesn't sync.
- `lost+found`, `System Volume Information`, `.fanout-ready` and `.fanout-part` are ignored at the top of the source and of each drive. A file with exactly the name `.fanout-ready` is ignored at any depth in the source, so one in a drive's subfolder needs `--delete` to remove it.
- If anything in the source changes before the shared read ends, no drive is ready. After that, only a laggard that still has to read a changed file is set aside.
- A source that stalls is given up on after the stall timeout too. If it stalls on one laggard, every drive that still has to read it again is set aside.

### Drives that are set aside
- **Overlaps.** A drive is set aside if it overlaps the source, even by a second mount, if it's inside a folder that's marked ready, or if another disk is mounted inside it. One that holds another named drive is set aside untouched, with its mark, whatever their order. Its note names the first such drive, unless it overlaps the source. Otherwise, of two names for one folder, the later is set aside likewise. A name that leads to no folder doesn't count. README.md gives limits.
- **Other runs.** If another run is loading a folder, or one inside or above it, that folder is set aside as a drive and refused as a source. A dry run counts as loading. Runs may share a source, and a load that begins later is a change to the source like any other.
- **Hard links.** A drive that holds a hard link to one of the source's files is set aside with all its maps, with or without `--delete`. Its note names one such file, even a protected one, in place of any about protected names, retired maps or room. A link to or from an ignored name doesn't count, unless the drive's `.fanout-ready` or `.fanout-part` is a link to a map, and that file then stays.
- **Names that clash.** A drive is set aside with all its files if it can't tell a protected name from one that the source needs, or from the mark's or the temporary file's, as FAT can't with `.FANOUT-PART`. Its note names one such thing as the drive spells it, in place of any about retired maps or room. A drive that can't tell a map's name from the mark's is set aside too.
- A protected folder that can't be listed, such as another user's trash, sets its drive aside, with the system's error as the note.
- A drive is set aside if it's unmounted or swapped for another before its files have been read back, or if a map stays in the kernel's cache for a few seconds, as it does while a map viewer has it mapped. A folder on tmpfs has nothing but the cache, and is read back from that.
- A drive that fails its read-back isn't tried again in that run.
- Time that the program spends suspended doesn't count as a stall.

### Changing a drive
- Except in a dry run, a drive loses its old mark as soon as it's locked, even if it's then set aside. So a read-only drive is never ready. A `.fanout-part` that an earlier run left is removed next.
- **Judging the room.** A drive that would be loaded without its outdated maps is loaded with them, with or without `--delete`, and one that's judged too small keeps all its maps. A protected file never counts as room, under any of its names. A dry run counts the old mark and a leftover `.fanout-part` as room, since a load removes them first. README.md gives limits.
- **Making room.** With ample room, an old map stays until its replacement is whole. If room is tight, old maps of the wrong size are removed first. If there's no room for a second copy of a map of the same size, it's written over under the temporary name once it's known to differ, unless it has another hard link. It keeps its owner and its mode, though it's made writable if need be.

### What's printed and saved
- In a dry run's list, line breaks, other control characters but tabs, and bytes that aren't UTF-8 are escaped, as in `\x0a`. The report keeps a name's control characters, which the table can't show. Bytes that aren't UTF-8 become U+FFFD in the table and the report.
- **The report's place.** `--report` is also a wrong option if its file is a hard link to a file of the source, or is inside any folder that's marked ready or that another run is loading. Anything in /sys or /dev, apart from /dev/shm, counts as a special file. What only shows at the second check, before the save, gives exit code 3. So does a place that can't be looked at, which doesn't stop the load. Each check waits at most two seconds for the drives, and the stall timeout for the report's own disk.
- If the report's file is a symbolic link, the link stays, and the file that it leads to is checked and replaced. A file that's replaced keeps its mode.
- The report is saved just before the table is printed, so it's there even if the table is lost. Ctrl-C during the save gives it five more seconds.
