// The C side of page_cache.stet. It opens files only to read them, and reads nothing.
#define _GNU_SOURCE
#include <errno.h>
#include <fcntl.h>
#include <sys/stat.h>
#include <unistd.h>
#include "stet.h"

static const char *terminated(Bytes name) {
  return stet_text((const char *)name.data, name.size).data;
}

// Returns a descriptor, or -1 with errno set. The two paths together may be too long for one call.
static int open_below(Bytes top, Bytes path) {
  int folder = open(terminated(top), O_PATH | O_DIRECTORY | O_CLOEXEC);
  if (folder < 0) return -1;
  int file = openat(folder, terminated(path), O_RDONLY | O_NOFOLLOW | O_NONBLOCK | O_CLOEXEC);
  int error = errno;
  close(folder);
  errno = error;
  return file;
}

// Returns 0 or an error number.
static int evict(int file, int64_t device, int64_t inode) {
  struct stat found;
  if (fstat(file, &found) != 0) return errno;
  if ((int64_t)found.st_dev != device || (int64_t)found.st_ino != inode) return ESTALE;
  return posix_fadvise(file, 0, 0, POSIX_FADV_DONTNEED);
}

static StetOutcome page_cache_evict(Bytes top, Bytes path, int64_t device, int64_t inode,
                                    StetOutcome ok(void)) {
  int file = open_below(top, path);
  if (file < 0) return stet_fail("%m");
  int error = evict(file, device, inode);
  close(file);
  errno = error;
  return error == 0 ? ok() : stet_fail("%m");
}
