// The whole program, with drives that overlap each other, the source or a ready drive.
import server/scenarios {
  main_host, read_file, run_command, set_disk_fault, start_command, wait, write_file,
}
import ./machine {
  FakeCache, files_in, is_marked, on_machine, row_of, symlink, with_drives, write_files,
}
import ./page_cache { PageCache }

with scenarios, PageCache = FakeCache {}

test "a drive that holds another is set aside untouched, in either order" {
  on_machine(() => {
    write_files([
      ("maps/north", "feeder 12\n"),
      ("d/maps/north", "feeder 10\n"),
      ("d/photos/pole.jpg", "pole 17\n"),
    ])

    dry = run_command("maps d/maps d --delete --dry-run")
    expect dry.exit_code == 1 and dry.stdout == """
        Edition 9ba7f2c3297062a0: 1 file, 10 B

        DRIVE   STATE       COPIED  BYTES  KEPT  REMOVED  NOTE
        d/maps  WOULD LOAD       1   10 B     0        0
        d       SET ASIDE        0    0 B     0        0  it overlaps d/maps

        Would load: 1 of 2. Nothing was changed.

        """

    loaded = run_command("maps d d/maps --delete")
    expect loaded.exit_code == 1 and loaded.stdout == """
        Edition 9ba7f2c3297062a0: 1 file, 10 B

        DRIVE   STATE      COPIED  BYTES  KEPT  REMOVED  NOTE
        d       SET ASIDE       0    0 B     0        0  it overlaps d/maps
        d/maps  READY           1   10 B     0        0

        Ready to hand out: 1 of 2

        """

    expect read_file("d/photos/pole.jpg") == "pole 17\n"
    alone = run_command("maps d --delete --dry-run")
    expect alone.exit_code == 0 and alone.stdout == """
        Edition 9ba7f2c3297062a0: 1 file, 10 B

        d: remove maps
        d: remove maps/.fanout-ready
        d: remove maps/north
        d: remove photos
        d: remove photos/pole.jpg

        DRIVE  STATE       COPIED  BYTES  KEPT  REMOVED  NOTE
        d      WOULD LOAD       1   10 B     0        5

        Would load: 1 of 1. Nothing was changed.

        """
  })
}

test "of two names for one folder, the later is set aside" {
  on_machine(() => {
    write_files([
      ("maps/north", "feeder 12\n"),
      ("crew1/north", "feeder 10\n"),
      ("crew2/north", "feeder 12\n"),
    ])

    result = run_command("maps ./crew1 crew2 crew1")
    expect result.exit_code == 1 and result.stdout == """
        Edition 9ba7f2c3297062a0: 1 file, 10 B

        DRIVE    STATE      COPIED  BYTES  KEPT  REMOVED  NOTE
        ./crew1  READY           1   10 B     0        0
        crew2    READY           0    0 B     1        0
        crew1    SET ASIDE       0    0 B     0        0  it overlaps ./crew1

        Ready to hand out: 2 of 3

        """
  })
}

// `folder` is where the name leads, and is empty if that's no folder.
table Name    | text: Str      | folder: Str {
  outer       | "d"            | "d"
  outer_again | "./d/"         | "d"
  inner       | "d/maps"       | "d/maps"
  inner_link  | "link"         | "d/maps"
  deep        | "d/maps/north" | "d/maps/north"
  sibling     | "d/mapsake"    | "d/mapsake"
  apart       | "d/../e"       | "e"
  missing     | "d/gone"       | ""
  file        | "d/pole.jpg"   | ""
}

type Names = List<Name> where 2 <= it.size <= 4
type Tenths = Int where 0 <= it <= 15

// Each folder has a crew's photo. The source has the folder that's missing.
fn with_folders(scene: fn()) {
  on_machine(() => {
    write_file("maps/gone/index", "new")
    for name in Name.all {
      if not name.folder.is_empty() { write_file("{name.folder}/pole.jpg", "pole 17") }
    }

    symlink("d/maps", "link")
    scene()
  })
}

fn photos() -> List<Text> {
  Name.all.map(name => "{name.folder}/pole.jpg").filter(path => read_file(path) is not none)
}

// Returns the note of each drive, or none if it has to load.
fn notes_for(names: [Name]) -> List<Text?> {
  List.filled_by(names.size, seat => {
    folder = names[seat].folder
    if folder.is_empty() { return "folder" }
    other = names.first_where(name => name.folder.starts_with("{folder}/"))
      else try names[..seat].first_where(name => name.folder == folder)
    "it overlaps {other.text}"
  })
}

// Returns what the run printed, with one folder slow to answer.
fn run_with_delay(command: Str, slow: Name, delay: Tenths) -> Text {
  if not slow.folder.is_empty() { set_disk_fault(:stalled(slow.folder), optional: true) }
  process = start_command(command)
  wait(100ms * delay)
  set_disk_fault(:ok)
  _ = process.wait_for_exit(1m)
  process.stdout()
}

test "whichever drive answers first, the same ones load, and lose just what the dry run listed" (
  names: Names,
  slow_in_dry_run: Name,
  slow_in_load: Name,
  delay: Tenths,
) {
  with_folders(() => {
    command = "maps {names.map(name => name.text).join(" ")} --delete"
    before = photos()
    dry = run_with_delay("{command} --dry-run", slow_in_dry_run, delay)
    real = run_with_delay(command, slow_in_load, delay)

    for (output, success) in [(dry, "WOULD LOAD"), (real, "READY")] {
      rows = output.lines().last_items(names.size + 2)
      for seat, note in notes_for(names) {
        expect if note is some(ending) {
          rows[seat].contains("SET ASIDE") and rows[seat].ends_with(ending)
        } else {
          rows[seat].contains(success)
        }
      }
    }

    listed = dry.lines().filter_map(line => {
      (drive, path) = line.cut_text(": remove ")
      "{(try names.first_where(name => name.text == drive)).folder}/{try path}"
    })

    expect photos() == before.filter(path => not listed.has(path))
  })
}

test "a drive that holds a hung one is set aside, and the rest go on" {
  with_folders(() => {
    set_disk_fault(:stalled("d/maps"))
    outer = each("d", "./d/")
    process = start_command("maps {outer} {each("d/maps", "/here/d/maps")} e --delete")
    wait(3s)
    expect files_in("e") == files_in("maps") and is_marked("e")
    expect process.wait_for_exit(70s) == 1
    expect row_of(process.stdout(), outer).contains("SET ASIDE 0 0 B 0 0 it overlaps")
    expect read_file("d/pole.jpg") == "pole 17"
  })
}

test "the source is never taken for a drive" {
  with_drives(() => {
    drive = each("maps", "maps/north", ".", "./a/../maps")
    before = files_in("maps")
    result = run_command("maps {drive} b --delete")
    expect row_of(result.stdout, drive) == "{drive} SET ASIDE 0 0 B 0 0 it overlaps the source"
    expect row_of(result.stdout, "b").starts_with("b READY")
    expect files_in("maps") == before
  })
}

test "a folder inside a ready drive isn't changed" {
  with_drives(() => {
    expect run_command("maps b").exit_code == 0
    result = run_command("maps b/north --delete")
    expect row_of(result.stdout, "b/north")
      == "b/north SET ASIDE 0 0 B 0 0 it's inside /here/b, which is marked ready"
    expect files_in("b") == files_in("maps")
  })
}

test "a mark on the disk that a drive is mounted on doesn't matter" {
  with_drives(() => {
    write_file("b/.fanout-ready", "edition of last year\n")
    main_host().edit_disk(disk => disk.mount("b/north"))
    expect run_command("maps b/north --delete").exit_code == 0
  })
}
