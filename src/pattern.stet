// The patterns of --protect.
import glob

pub type Pattern {
  given: Text,
  names: List<Text>,  // one wildcard for each part, in lower case
  is_path: Bool,      // it's matched from the drive's folder, and not at any depth
}

pub Pattern is Shown, FromText {
  misfit = "must be a name or a path, with no empty, . or .. part"

  fn text(self) -> Text { @given }

  fn read(text: Str) -> Pattern? {
    trimmed = text.trim_suffix("/")
    parts = trimmed.trim_prefix("/").split('/').list()
    if parts.any(part => part is "" | "." | "..") { return none }
    Pattern { given: text, names: parts.map(part => wildcard(part)), is_path: trimmed.has('/') }
  }
}

// The library would give these two characters a meaning, but only `*` has one here.
fn wildcard(part: Str) -> Text { part.lower_ascii().replace(`\`, `\\`).replace("?", `\?`) }

// Whether a path on a drive, or a folder above it, matches one of the patterns.
pub fn covers(patterns: [Pattern], path: Str) -> Bool {
  lower = path.lower_ascii()
  names = lower.split('/').list()
  patterns.any(pattern => pattern.covers(names))
}

fn Pattern.covers(self, names: [Str]) -> Bool {
  if not @is_path {
    return names.any(name => glob.matches_wildcard(@names[0], name))
  }

  @names.size <= names.size
    and every i in 0..@names.size { glob.matches_wildcard(@names[i], names[i]) }
}

// A load would have to remove or replace this protected thing.
pub data NameNeeded { path: Text }

pub NameNeeded is Shown {
  fn text(self) -> Text { "{@path} is protected, and the source needs its name" }
}
