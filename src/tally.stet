// What has been done to one drive. It's kept outside the drive's work, so that a stall doesn't lose
// it.

pub locked port Tally = Counts {
  count_copied,
  count_kept,
  count_removed,
  count_protected,
  note_lag,
  so_far,
}

pub data Counts {
  copied: Int = 0,
  copied_bytes: Int = 0,
  kept: Int = 0,
  removed: Int = 0,
  protected: Int = 0,
  has_lagged: Bool = false,
}

pub fn Counts.count_copied(edit self, bytes: Size) {
  @copied += 1
  @copied_bytes += bytes
}

pub fn Counts.count_kept(edit self) { @kept += 1 }

pub fn Counts.count_removed(edit self) { @removed += 1 }

pub fn Counts.count_protected(edit self, count: Size) { @protected += count }

pub fn Counts.note_lag(edit self) { @has_lagged = true }

pub fn Counts.so_far(self) -> Counts { self }
