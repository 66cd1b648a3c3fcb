# Notes
## Rules that must always hold
1. A drive is marked ready only when every file has been read back from it and matches the edition, and it holds nothing else that isn't protected. A subfolder's unprotected mark is gone for good before anything else under that folder changes.
2. All the ready drives of a run hold the same edition, and none holds a mix of two, even if somebody changes the source meanwhile.
3. A stalled, slow, full or failing drive never stops the others from finishing.
4. Buffered file data stays within the memory limit.
5. Each file is read from the source once for all the drives that keep up.
6. However tight the room, and whatever fails, each map on a drive is whole and old, whole and new, or missing. One that already matched is never removed or rewritten.
7. No file of the source is ever changed, not even in its count of links, and nothing that the source lacks is deleted from a drive without `--delete`.
8. A protected file is never removed, renamed, replaced or written to, however tight the room and whatever fails.
9. A dry run changes nothing. If nothing else changes or fails, the real run then removes exactly what it listed for removal.
10. The report says READY for exactly the drives that the table does, with the edition that their marks name.
11. Whatever fails, the report's file is as it was or holds the whole new report. No run that exits 2 creates or changes it.
12. A report never goes inside the source or a drive, and replaces no file while a drive's lookup hangs or fails. README.md has the limits.

## Other rules
- Only names and contents are copied, including empty folders. Times, owners and modes aren't, so a new file gets the umask's mode.
- A source with a link, a special file, an unreadable file or no files at all is refused before any drive is touched.
- So is a source that another run is loading, or if that run is loading a folder inside or above it. Another run's dry run counts, since it takes the same locks. Runs may share a source, and a load that begins later is a change to the source like any other.
- A load syncs each of the source's files first, and refuses the source if that fails. A dry run doesn't sync.
- `lost+found`, `System Volume Information`, `.fanout-ready` and `.fanout-part` are ignored at the top of the source and of each drive.
- A file named `.fanout-ready` is ignored at any depth in the source. So one in a drive's subfolder is something that the source lacks, and removing it needs `--delete`. A folder of that name, or a file in other letters, is an ordinary one there.
- A drive that can't tell a map's name from the mark's, as FAT can't with `.FANOUT-READY`, is set aside.
- If anything in the source changes before the shared read ends, no drive is ready. After that, only a laggard that still has to read a changed file is set aside.
- A source that stalls is given up on after the stall timeout too. If it stalls on one laggard, every drive that still has to read it again is set aside.
- Except in a dry run, a drive loses its old mark as soon as it's locked, even if it's then set aside. So a read-only drive is never ready.
- A drive is set aside if it overlaps the source, if another run is loading it or a folder inside or above it, or if another disk is mounted inside it.
- A drive that holds another named drive is set aside untouched, whatever their order, and even keeps its mark. Its note names the first such drive, unless it overlaps the source. Otherwise, of two names for one folder, the later is set aside likewise. A name that leads to no folder doesn't count.
- A drive that holds a hard link to one of the source's files is set aside with all its maps, with or without `--delete`. Its note names one such file, even a protected one, in place of any about protected names, retired maps or room. Other hard links, and those to or from an ignored name, don't count.
- But if a drive's `.fanout-ready` or `.fanout-part` is itself a hard link to one of the source's maps, removing it would break rule 7. So it stays, and the drive is set aside with that same note.
- A folder inside a drive that's marked ready is set aside, since loading it would make that mark false. Remove the mark to allow it.
- The source is recognized even where it's mounted a second time. A drive that's inside another drive, or is the same folder, isn't recognized if it's named by way of a second mount.
- Protected things never count as room to be freed. Nor does an old or retired map that's a hard link to a protected file.
- If something protected has a name that the source needs, or one that the drive can't tell from it, the drive is set aside with all its files. Its note names one such thing as the drive spells it, in place of any about retired maps or room.
- So is a drive that can't tell a protected file's name from the mark's or the temporary file's, as FAT can't with `.FANOUT-PART`.
- A protected folder that can't be listed, such as another user's trash, sets its drive aside, with the system's error as the note.
- A dry run locks each drive as a load does, so each keeps the other out.
- A dry run counts the old mark and a leftover `.fanout-part` as room, since a load removes them first.
- In a dry run's list, line breaks, other control characters but tabs, and bytes that aren't UTF-8 are escaped, as in `\x0a`.
- A drive that would be loaded without its outdated maps is loaded with them, with or without `--delete`. README.md has the limits. A drive that's judged too small keeps all its maps.
- With ample room, an old map stays until its replacement is whole. If room is tight, old maps of the wrong size are removed first.
- If there's no room for a second copy of a map of the same size, it's written over once it's known to differ, under the temporary name. It keeps its owner and its mode, though it's made writable if need be. A map that has another hard link is never written over.
- A drive is set aside if it's unmounted or swapped for another before its files have been read back.
- A drive is set aside if one of its maps stays in the kernel's cache for a few seconds, as it does while a map viewer has it mapped. A folder on tmpfs has nothing but the cache, and is read back from that.
- A drive that fails its read-back isn't tried again in that run.
- A run that's cut off may leave `.fanout-part` on a drive, and the next run removes it.
- Time that the program spends suspended doesn't count as a stall.
- `--report` is also a wrong option if its file is a hard link to a file of the source, or is inside any folder that's marked ready or that another run is loading. Anything in /sys or /dev, apart from /dev/shm, counts as a special file.
- The report's place is checked before the load, and again before it's saved. What only shows the second time gives exit code 3. So does a place that can't be looked at, which doesn't stop the load.
- Each of those checks waits at most two seconds for the drives to say where they are, and the stall timeout for the report's own disk.
- If the report's file is a symbolic link, the link stays, and the file that it leads to is checked and replaced. A file that's replaced keeps its mode.
- The report keeps a name's line breaks and other control characters, which the table can't show. Bytes that aren't UTF-8 become U+FFFD in both.
- The report is saved just before the table is printed, so it's there even if the table is lost. Ctrl-C during the save gives it five more seconds.
