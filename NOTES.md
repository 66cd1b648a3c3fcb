# Notes
## Open questions about the spec
- **May a drive's retired maps be deleted?** A drive that still has them doesn't match the edition, but a mistyped destination could be somebody's home folder. For now they're deleted only with `--delete`, and without it that drive is set aside.
- **What does the memory limit cover?** It's taken to mean the file data that the program holds. The list of files and the program itself come on top. So does the kernel's cache, where each drive has at most 8 MiB that isn't yet synced.
- **Must a destination be a mount point?** Any existing folder is accepted, so an empty mount point with no drive in it is loaded like any other folder. README.md says how to avoid that.

## Rules that must always hold
1. A drive is marked ready only when every file has been read back from it and matches the edition, and it holds nothing else.
2. All the ready drives of a run hold the same edition, even if somebody changes the source meanwhile.
3. A stalled, slow, full or failing drive never stops the others from finishing.
4. Buffered data stays within the memory limit.
5. Each file is read from the source once for all the drives that keep up.
6. No map is left half written under its own name, whatever fails.
7. The source is never changed, and nothing that it lacks is deleted from a drive without `--delete`.
