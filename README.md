# fanout
Copies a tree to many drives at once from one shared read, and says which drives are ready to hand out. It's for Linux.

    stet build                      # needs a C compiler; keep tmp/main.foreign beside tmp/main

    mkdir -p tmp/maps tmp/crew1 tmp/crew2
    echo 'feeder 12' > tmp/maps/north
    echo 'retired' > tmp/crew2/south
    tmp/main tmp/maps tmp/crew1 tmp/crew2 tmp/crew3 --delete

It logs each drive as it finishes, and then prints:

    Edition 9ba7f2c3297062a0: 1 file, 10 B

    DRIVE      STATE      COPIED  BYTES  KEPT  REMOVED  NOTE
    tmp/crew1  READY           1   10 B     0        0
    tmp/crew2  READY           1   10 B     0        1
    tmp/crew3  SET ASIDE       0    0 B     0        0  tmp/crew3: no such file or folder

    Ready to hand out: 2 of 3

| Option | Default | |
|-|-|-|
| `--delete` | | Removes whatever the source doesn't have from each drive. Without it, such a drive is set aside. |
| `--memory SIZE` | 256M | The most file data to buffer. It has to be at least 24K for each drive, and 24K more. |
| `--patience DURATION` | 2s | How long to wait for slow drives before leaving them behind. |
| `--stall-timeout DURATION` | 60s | Sets a drive aside if one step, such as a write or a sync, takes this long. |

The exit code is 0 if every drive is ready, 1 if any is set aside, 2 for a wrong option or a source that can't be used, and 3 if the table couldn't be printed. Ctrl-C still prints the table. It's always safe to run it again, and that writes only the files that still differ.

Name a folder on each drive, such as /media/crew1/maps, and not its mount point. Then a drive that isn't mounted is set aside as missing.

If the kernel is stuck on a dead drive, the table is still printed, but the process may not end until that drive is unplugged.

## How it works
1. **Survey.** Each drive's names and sizes are compared with the source's. One that can't hold the edition is set aside with its old maps intact.
2. **Shared read.** The source is read once, into a window of recent chunks, and the SHA-256 of each file defines the edition. A drive compares the files that it may already have with the stream, and writes the others under a temporary name.
3. **Catch-up.** A drive that's a whole window behind, while another waits for data, is left behind once the patience runs out. Such drives read the source again, share those reads, and rejoin if they reach the window.
4. **Read-back.** Every file is synced, dropped from the kernel's cache, and read from the drive. If they all match, the drive gets a file `.fanout-ready` that names the edition.

Each drive's system calls run on other threads, under a watchdog. Dropping the cache takes 40 lines of C, in src/page_cache.c, which run inside the program.

## What's proved
- The mark is only written after each of the source's files was hashed and gave the edition's digest, and a survey found nothing missing or extra. Hashing a file only succeeds if the call that drops its cache did. Reading and hashing the drive's bytes, walking its folders, the C call and the table are only tested.
- A drive's old mark is removed before its maps are touched, and a new map is synced before it gets its name.
- The memory is divided so that both shared buffers, and three chunks for each drive and for the source, fit the limit. The shared buffers never outgrow their parts. That a drive holds no more than three chunks is only measured.
- When a drive is waiting for data, the rule never tells the shared read to wait for another drive without a time limit. That limit is at most the patience, and never takes the total beyond the patience plus a tenth of the time so far. The loop that follows the rule is only tested.
- A drive is sent back to the source only for a chunk that has left the window.
- One drive's failure isn't passed on to the others' tasks.
- The step that removes what the source lacks runs only when deleting is allowed, and the survey never lists a file or a folder for it that was found in the source's list. Making and searching that list are only tested.

## What's only tested
- **On a simulated machine:** stalled, slow, full and corrupting drives; a source that changes or hangs; overlapping folders and two runs at once; generated older sets; and a kill, a power cut or an error at each file operation.
- **On the built program,** in test/: each kind of system call hanging or failing, by way of strace; and 36 drives, with the kernel's own counts of peak memory, of bytes read, and of bytes that came from the disk.

It hasn't been tried on real USB drives, FAT or exFAT. A cache inside the drive itself is beyond its reach.
