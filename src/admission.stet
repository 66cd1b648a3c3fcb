// Surveys a drive, and decides whether it can be loaded. This only reads, so that a load and a dry
// run can share it. Everything here runs under a watchdog.
import file_details
import io
import ./listing { Listing, SharedFile, id_of, space_of }
import ./names
import ./pattern { Pattern, covers }
import ./places
import ./survey { Fit, Found, Survey }
import ./tree
import ./watchdog

pub type Refusal =
  | has_extras(count: Size, first: Text)
  | has_mount(path: Text)
  | no_room(short_by: i128)

pub Refusal is Shown {
  fn text(self) -> Text {
    match self {
      :has_extras(1, first) => "the source doesn't have {first} (--delete removes it)"
      :has_extras(count, first) =>
        "the source doesn't have {first} or {count - 1} more (--delete removes them)"
      :has_mount(path) => "another disk is mounted at {path}"
      :no_room(short_by) => "full: it needs {short_by} more bytes"
    }
  }
}

pub fn take_survey(top: io.Folder, listing: Listing, patterns: [Pattern]) -> Survey {
  claim if succeeds {
    result.protects_only(patterns) and every path in result.extras { not covers(patterns, path) }
  }

  device = file_details.metadata_of(top).device
  var survey = Survey.new(listing)
  tree.walk(top, (path, metadata) => {
    claim if succeeds and metadata.kind is :folder { not listing.folder_ids.has(id_of(metadata)) }
    claim if succeeds { not listing.shares(metadata) }
    claim if succeeds {
      any Survey.add(_, _, added, found) returned _ {
        added == path and found.kind == metadata.kind and found.size == metadata.size
      }
    }

    if metadata.kind is :folder {
      if metadata.device != device { fail Refusal.has_mount(path) }
      places.keep_out_of_source(metadata, listing)
    }

    if listing.shares(metadata) { fail SharedFile { path } }

    survey.add(listing, path, Found {
      id: id_of(metadata),
      kind: metadata.kind,
      size: metadata.size,
      space: space_of(top, path, metadata),
      links: metadata.links,
    })
  })

  survey.protect(patterns)
  survey
}

// Fails if the survey shows that the drive can't be loaded. A dry run goes by this too, and
// `own_space` is then what the program's own files still take up.
pub fn admit(
  top: io.Folder,
  listing: Listing,
  survey: Survey,
  may_delete: Bool,
  own_space: Int,
) -> Fit {
  names.check_source_names(top, listing, survey)
  if not may_delete and survey.extras.first() is some(first) {
    fail Refusal.has_extras(survey.extras.size, first)
  }

  fit = measure_fit(top, listing, survey, own_space)
  if fit is :short(bytes) { fail Refusal.no_room(bytes) }
  fit
}

pub fn measure_fit(top: io.Folder, listing: Listing, survey: Survey, own_space: Int) -> Fit {
  free = free_space(top) else return :ample  // Only writing will tell.
  survey.fit(listing, free + own_space, file_details.metadata_of(top).block_size)
}

// This is none if the file system doesn't say.
pub fn free_space(top: io.Folder) -> Int? {
  watchdog.begin("measuring the free space")
  match Disk.free_space(top.handle) {
    :ok(free) => free
    :failed(:unsupported) => none
    :failed(reason) => fail top.error("", reason)
  }
}
