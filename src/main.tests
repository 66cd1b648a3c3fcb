// These tests run the real main on a simulated machine.
import server/scenarios { main_host, read_file, run_command, start_command, wait, write_file }
import ./machine {
  FakeCache, files_in, is_marked, long_map, make_folders, on_machine, row_of, with_drives,
  write_files,
}
import ./page_cache { PageCache }

with scenarios, PageCache = FakeCache {}

test "each drive gets the source's files" {
  with_drives(() => {
    result = run_command("maps a b")
    expect result.exit_code == 0
    expect result.stderr.lines().sorted() == ["fanout: a is ready", "fanout: b is ready"]
    expect result.stdout == """
        Edition be80874e4eaa6d7d: 2 files, 12 B

        DRIVE  STATE  COPIED  BYTES  KEPT  REMOVED  NOTE
        a      READY       2   12 B     0        0
        b      READY       1    3 B     1        0

        Ready to hand out: 2 of 2

        """

    expect read_file("a/.fanout-ready") == "edition be80874e4eaa6d7d\n"
    expect files_in(each("a", "b")) == ["index=new", "north/12=feeder 12"]
  })
}

test "a file that differs in one byte is replaced, wherever the byte is" {
  with_drives(() => {
    map = long_map(10_000)
    at = each(0, 4083, 4084, 9000, 9999)
    write_file("maps/north/13", map)
    write_file("b/north/13", "{map[..at]}x{map[at + 1..]}")
    expect run_command("maps b --memory 48K").exit_code == 0
    expect read_file("b/north/13") == map
  })
}

test "what the source lacks is only removed with --delete" {
  with_drives(() => {
    write_file("b/south/7", "retired")
    write_file("b/lost+found/1", "the system's")
    before = files_in("b")
    expect run_command("maps b").exit_code == 1
    expect files_in("b") == before

    expect run_command("maps b --delete").exit_code == 0
    expect files_in("b") == ["index=new", "lost+found/1=the system's", "north/12=feeder 12"]
  })
}

test "a folder in a map's place, or a file in a folder's, is only replaced with --delete" {
  on_machine(() => {
    write_files([
      ("maps/blank", ""),
      ("maps/zone", "feeder 21\n"),
      ("maps/north/f12.pdf", "feeder 12\n"),
      ("crew1/zone/old.pdf", "retired\n"),
      ("crew1/blank", ""),
      ("crew2/north", "retired\n"),
      ("crew2/blank", "x"),
      ("crew3/zone", "feeder 20\n"),
    ])

    refused = run_command("maps crew1 crew2 crew3")
    expect refused.exit_code == 1 and refused.stdout == """
        Edition 26769c5a8cf7046f: 3 files, 20 B

        DRIVE  STATE      COPIED  BYTES  KEPT  REMOVED  NOTE
        crew1  SET ASIDE       0    0 B     0        0  the source doesn't have zone or 1 more (--delete removes them)
        crew2  SET ASIDE       0    0 B     0        0  the source doesn't have north (--delete removes it)
        crew3  READY           3   20 B     0        0

        Ready to hand out: 1 of 3

        """

    loaded = run_command("maps crew1 crew2 crew3 --delete")
    expect loaded.exit_code == 0 and loaded.stdout == """
        Edition 26769c5a8cf7046f: 3 files, 20 B

        DRIVE  STATE  COPIED  BYTES  KEPT  REMOVED  NOTE
        crew1  READY       2   20 B     1        2
        crew2  READY       3   20 B     0        1
        crew3  READY       0    0 B     3        0

        Ready to hand out: 3 of 3

        """
  })
}

test "a drive that doesn't give back what was written isn't ready"
    with PageCache = FakeCache { forgetful: "a", really_holds: each("neW", "ne", "newer") } {
  with_drives(() => {
    write_file("a/.fanout-ready", "edition of last year\n")
    result = run_command("maps a b")
    expect result.exit_code == 1
    expect row_of(result.stdout, "a")
      == "a SET ASIDE 2 12 B 0 0 index didn't match when it was read back"
    expect not is_marked("a")
    expect row_of(result.stdout, "b") == "b READY 1 3 B 1 0"
  })
}

test "a drive that gains or loses a name while it's being loaded isn't ready"
    with PageCache = FakeCache { slow: "b" } {
  with_drives(() => {
    make_folders(["maps/empty"])
    process = start_command("maps b --delete")
    wait(35s)  // Both files have been compared, and the second is being read back.
    name = each("stray", "north/stray", "empty")
    if name == "empty" {
      main_host().edit_disk(disk => _ = disk.folders.swap_remove("b/empty"))
    } else {
      write_file("b/{name}", "")
    }

    expect process.wait_for_exit(1m) == 1
    expect row_of(process.stdout(), "b")
      == "b SET ASIDE 1 3 B 1 0 {name} didn't match when it was read back"
    expect not is_marked("b")
  })
}

test "the mark doesn't replace a map on a drive that ignores case" {
  with_drives(() => {
    main_host().edit_disk(disk => disk.ignores_case = true)
    write_file("maps/.FANOUT-READY", "a map")
    result = run_command("maps a")
    expect row_of(result.stdout, "a") == "a SET ASIDE 3 17 B 0 0 a/.fanout-ready: it already exists"
    expect files_in("a") == files_in("maps")
  })
}

test "Ctrl-C still prints the table" with PageCache = FakeCache { slow: "b" } {
  with_drives(() => {
    process = start_command("maps a b")
    wait(5s)
    process.signal(:int)
    expect process.wait_for_exit(1s) == 130
    expect row_of(process.stdout(), "a") == "a READY 2 12 B 0 0"
    expect row_of(process.stdout(), "b") == "b SET ASIDE 0 0 B 0 0 interrupted"
  })
}

test "a wrong option or an unusable source exits with 2, and changes nothing" {
  with_drives(() => {
    (arguments, message) = each(
      ("maps", "DRIVE"),
      ("maps b --memory 47K", "--memory must be at least 48K"),
      ("maps b --memory lots", "--memory"),
      ("maps b --stall-timeout 0s", "must be more than 0s"),
      ("maps b --delete --protect ../notes", "--protect"),
      ("maps b --delete --protect ''", "--protect"),
      ("nowhere b", "can't use the source: \"nowhere\": no such file or folder"),
      ("a b --delete", "can't use the source: it has no files"),
    )

    result = run_command(arguments)
    expect result.exit_code == 2 and result.stdout == ""
    expect result.stderr.contains(message)
    expect files_in("b") == ["index=old", "north/12=feeder 12"]
  })
}

test "maps of the same size are copied only if they differ, and only once" {
  on_machine(() => {
    for top in ["maps", "crew1", "crew2"] {
      for (name, number) in [("east", 11), ("north", 12), ("west", 13)] {
        write_file("{top}/{name}", "feeder {number}\n")
      }
    }

    write_file("crew1/east", "Feeder 11\n")
    write_file("crew1/west", "feeder 13.")
    for crew1 in ["crew1  READY       2   20 B     1", "crew1  READY       0    0 B     3"] {
      result = run_command("maps crew1 crew2")
      expect result.exit_code == 0 and files_in("crew1") == files_in("maps")
      expect result.stdout == """
          Edition cf7089ed1595c67d: 3 files, 30 B

          DRIVE  STATE  COPIED  BYTES  KEPT  REMOVED  NOTE
          {crew1}        0
          crew2  READY       0    0 B     3        0

          Ready to hand out: 2 of 2

          """
    }
  })
}

test "a map that only differs in its last chunk is copied whole" {
  on_machine(() => {
    zone = List.filled_by(1280, pole => "pole {pole.zero_pad(4)}\n").join("")
    write_file("maps/zone", zone)
    write_file("crew1/zone", zone.replace("1279", "1270"))
    result = run_command("maps crew1 --memory 48K")
    expect result.exit_code == 0 and files_in("crew1") == files_in("maps")
    expect result.stdout.starts_with("Edition a2367790c093d3bd: 1 file, 12.5 KiB\n")
    expect row_of(result.stdout, "crew1") == "crew1 READY 1 12.5 KiB 0 0"
  })
}

test "equal maps in the source, and a leftover temporary file, make no difference" {
  on_machine(() => {
    for path in ["maps/a/zone", "maps/b/zone", "crew1/a/zone"] { write_file(path, "feeder 21\n") }
    write_file("crew1/b/zone", "feeder 20\n")
    write_file("crew1/.fanout-part", "feeder 2")
    result = run_command("maps crew1")
    expect result.exit_code == 0 and files_in("crew1") == files_in("maps")
    expect result.stdout.starts_with("Edition 0e22711465cab5d3: 2 files, 20 B\n")
    expect row_of(result.stdout, "crew1") == "crew1 READY 1 10 B 1 0"
  })
}

// With so few names, a file, a folder or nothing often meets each of the others.
table Content | text: Str {
  empty       | ""
  one         | "1"
  two         | "2"
  long        | "12"
}

type Node = nothing | file(Content) | folder(Content?)
type Tree = (Node, Node)

fn plant(top: Str, tree: Tree) {
  make_folders([top])
  for (name, node) in [("x", tree.0), ("y", tree.1)] {
    match node {
      :nothing => {}
      :file(content) => write_file("{top}/{name}", content.text)
      :folder(none) => make_folders(["{top}/{name}"])
      :folder(some(content)) => write_file("{top}/{name}/z", content.text)
    }
  }
}

fn folders_in(top: Str) -> List<Bool> {
  main_host().edit_disk(disk => ["x", "y"].map(name => disk.is_folder("{top}/{name}")))
}

test "any older set becomes the source, and only what differs is copied" (
  maps: Tree,
  a: Tree,
  b: Tree,
) {
  on_machine(() => {
    for (top, tree) in [("maps", maps), ("a", a), ("b", b)] { plant(top, tree) }
    write_file("maps/index", "new")
    wanted = files_in("maps")
    needs = ["a", "b"].map(drive => wanted.count(file => not files_in(drive).has(file)))

    result = run_command("maps a b --delete")
    for i, drive in ["a", "b"] {
      expect row_of(result.stdout, drive).starts_with("{drive} READY {needs[i]} ")
      expect files_in(drive) == wanted and folders_in(drive) == folders_in("maps")
    }
  })
}
