// Compares a dry run, and then the load, with a plain reading of the rules on generated trees.
import server/scenarios { main_host, run_command, write_file }
import ./machine { FakeCache, disk_state, files_in, is_marked, make_folders, on_machine, row_of }
import ./page_cache { PageCache }

with scenarios, PageCache = FakeCache {}

table Name | text: Str {
  north    | "north"
  notes    | "notes"
  photo    | "pole.jpg"
}

table Rule  | pattern: Str {
  photos    | "*.jpg"
  notes     | "Notes/"
  top_north | "/north"
  in_north  | "north/no*"
}

fn Rule.matches(self, path: Str) -> Bool {
  match self {
    :photos => path.ends_with(".jpg")
    :notes => path.ends_with("notes")
    :top_north => path == "north"
    :in_north => path == "north/north" or path == "north/notes"
  }
}

type Names = List<Name> where 1 <= it.size <= 3
type Kind = folder | file(Bool)
type Tree = List<(Names, Kind)> where it.size <= 6
type Rules = List<Rule> where it.size <= 2

// Returns each path that it made, and whether that's a folder.
fn plant(top: Str, tree: Tree, notes: Str) -> Map<Text, Bool> {
  make_folders([top])
  var made = Map<Text, Bool>()
  for (names, kind) in tree {
    for depth in 1..=names.size {
      path = names[..depth].map(name => name.text).join("/").replace("notes", notes)
      if made.get(path) == false { break }
      if made.has(path) { continue }

      made[path] = depth < names.size or kind is :folder
      if made[path] {
        make_folders(["{top}/{path}"])
      } else {
        write_file("{top}/{path}", if kind == :file(true) { "1" } else { "2" })
      }
    }
  }

  made
}

fn is_within(path: Str, folder: Str) -> Bool { "{path}/".starts_with("{folder}/") }

test "a load does what its dry run said, and both follow the rules" (
  source: Tree,
  held: Tree,
  rules: Rules,
  may_delete: Bool,
  has_capitals: Bool,
  ignores_case: Bool,
) {
  on_machine(() => {
    wanted = plant("maps", source, "notes")
    write_file("maps/index", "new")
    had = plant("b", held, if has_capitals { "NOTES" } else { "notes" })
    write_file("b/.fanout-ready", "edition of last year\n")
    main_host().edit_disk(disk => disk.ignores_case = ignores_case)

    lacked = had.keys().filter(path => wanted.get(path) != had[path]).sorted()
    matching = had.keys().filter(path => rules.any(rule => rule.matches(path.lower_ascii())))
    covered = lacked.filter(path => matching.any(above => is_within(path, above)))
    protected = lacked.filter(path => covered.any(inside => is_within(inside, path)))
    removed = lacked.filter(path => not protected.has(path))
    needed =
      protected.filter(path => wanted.has(if ignores_case { path.lower_ascii() } else { path }))

    var command = if may_delete { "maps b --delete" } else { "maps b" }
    for rule in rules { command += " --protect '{rule.pattern}'" }
    (state, files) = (disk_state(), files_in("b"))
    dry = run_command("{command} --dry-run")
    expect disk_state() == state

    real = run_command(command)
    row = row_of(real.stdout, "b")
    listed = dry.stdout.lines().filter(line => line.starts_with("b: ")).join("\n")
    expect row_of(dry.stdout, "b") == row.replace("READY", "WOULD LOAD")
    expect dry.exit_code == real.exit_code
    if not needed.is_empty() or (not may_delete and not removed.is_empty()) {
      notes = needed.map(
        path => "b SET ASIDE 0 0 B 0 0 {path} is protected, and the source needs its name"
      )
      expect if needed.is_empty() {
        row.contains("the source doesn't have")
      } else {
        notes.has(row)
      }

      expect listed == "" and files_in("b") == files and not is_marked("b")
      return
    }

    note = if protected.is_empty() { "" } else { " {protected.size} protected" }
    expect row.starts_with("b READY") and row.ends_with(" {removed.size}{note}")
    expect listed
      == lacked
        .map(path => "b: {if removed.has(path) { "remove" } else { "protect" }} {path}")
        .join("\n")

    kept = files.filter(file => protected.has(file.cut('=').0))
    expect files_in("b") == (files_in("maps") + kept).sorted()
    folders = disk_state().2.keys().filter_map(path => path.strip_prefix("b/").map(it => copy it))
    expect folders.sorted()
      == (wanted.keys().filter(path => wanted[path]) + protected.filter(path => had[path])).sorted()
  })
}
