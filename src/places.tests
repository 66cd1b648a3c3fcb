table Step | text: Str {
  empty    | ""
  same     | "."
  above    | ".."
  short    | "d"
  long     | "dd"
}

type Steps = List<Step> where it.size <= 4

// Where a path starts, and then each name that it goes through.
fn plain_steps(path: Str) -> List<Str> {
  [if path.starts_with("/") { "/" } else { "." }]
    + path.split('/').filter(step => step != "" and step != ".")
}

test "a path is inside a folder just if it takes the folder's steps, and then only goes down" (
  first: Steps,
  second: Steps,
) {
  folder = first.map(step => step.text).join("/")
  path = "{each("", folder, "{folder}/")}{second.map(step => step.text).join("/")}"
  (inner, outer) = (plain_steps(path), plain_steps(folder))
  if inner.first_items(outer.size) == outer and not inner[outer.size..].has("..") {
    expect depth_below(path, folder) == inner.size - outer.size
  } else {
    expect depth_below(path, folder) is none
  }
}
