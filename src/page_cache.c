// The C side of page_cache.stet. It opens files only to read them, and reads nothing.
#include <errno.h>
#include <fcntl.h>
#include <linux/magic.h>
#include <string.h>
#include <sys/stat.h>
#include <sys/syscall.h>
#include <sys/vfs.h>
#include <unistd.h>
#include "stet.h"

#ifndef SYS_cachestat
#define SYS_cachestat 451
#endif

// Returns a descriptor, or -1 with errno set. It opens one name at a time, since the whole path may
// be too long for one call.
static int open_below(Bytes top, Bytes path) {
  int at = open(stet_text((const char *)top.data, top.size).data, O_PATH | O_DIRECTORY | O_CLOEXEC);
  const char *name = (const char *)path.data, *end = name + path.size;
  while (at >= 0) {
    const char *slash = memchr(name, '/', end - name);
    int flags = (slash ? O_PATH | O_DIRECTORY : O_RDONLY | O_NONBLOCK) | O_NOFOLLOW | O_CLOEXEC;
    int next = openat(at, stet_text(name, (slash ? slash : end) - name).data, flags);
    int error = errno;
    close(at);
    errno = error;
    if (!slash) return next;
    at = next;
    name = slash + 1;
  }
  return -1;
}

// Returns 0 or an error number.
static int evict(int file, int64_t device, int64_t inode) {
  struct stat found;
  if (fstat(file, &found) != 0) return errno;
  if ((int64_t)found.st_dev != device || (int64_t)found.st_ino != inode) return ESTALE;
  return posix_fadvise(file, 0, 0, POSIX_FADV_DONTNEED);
}

// This is 0 if the kernel won't say, as before Linux 6.5, or for a file that this user can't
// change. mincore would need an mmap, which could hang on the drive with the whole process locked.
static int64_t kept_pages(int file) {
  struct { uint64_t offset, size; } whole = {0, 0};
  struct { uint64_t cached, others[4]; } pages;
  if (syscall(SYS_cachestat, file, &whole, &pages, 0) != 0 || pages.cached == 0) return 0;

  // These have no drive below their cache.
  struct statfs disk;
  if (fstatfs(file, &disk) == 0 && (disk.f_type == TMPFS_MAGIC || disk.f_type == RAMFS_MAGIC))
    return 0;
  return (int64_t)pages.cached;
}

static StetOutcome page_cache_evict(Bytes top, Bytes path, int64_t device, int64_t inode,
                                    StetOutcome ok(int64_t)) {
  int file = open_below(top, path);
  if (file < 0) return stet_fail("%m");
  int error = evict(file, device, inode);
  int64_t kept = error == 0 ? kept_pages(file) : 0;
  close(file);
  errno = error;
  return error == 0 ? ok(kept) : stet_fail("%m");
}
