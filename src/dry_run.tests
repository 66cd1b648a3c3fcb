// The whole program, with --dry-run.
import system
import server/scenarios { main_host, run_command, set_disk_fault, start_command, wait, write_file }
import ./machine {
  FakeCache, disk_state, link, long_map, make_folders, on_machine, plant_returned_drives, row_of,
  write_files,
}
import ./page_cache { PageCache }

with scenarios, PageCache = FakeCache {}

test "a dry run says which drives would load, and changes nothing" {
  on_machine(() => {
    plant_returned_drives()
    before = disk_state()
    result = run_command(
      "maps crew1 crew2 --dry-run --protect 'field notes' --protect /south --protect west"
    )
    expect result.exit_code == 1 and disk_state() == before
    expect row_of(result.stdout, "crew2") == "crew2 WOULD LOAD 1 10 B 1 0 2 protected"
    expect result.stdout.ends_with("Would load: 1 of 2. Nothing was changed.\n")
    expect result.stderr.contains("fanout: crew2 would load")
      and not result.stderr.contains("ready")
  })
}

test "a dry run lists what would be removed, by drive and then by path" {
  on_machine(() => {
    plant_returned_drives()
    before = disk_state()
    result = run_command("maps crew2 crew1 --delete --dry-run")
    expect result.exit_code == 0 and disk_state() == before
    expect result.stdout == """
        Edition b2da7523de09dae4: 2 files, 20 B

        crew2: remove west
        crew2: remove west/f40.pdf
        crew1: remove field notes
        crew1: remove field notes/jan
        crew1: remove field notes/jan/tue.txt
        crew1: remove north/IMG_17.JPG
        crew1: remove south
        crew1: remove south.txt
        crew1: remove south/f30.pdf
        crew1: remove south/pole.jpg

        DRIVE  STATE       COPIED  BYTES  KEPT  REMOVED  NOTE
        crew2  WOULD LOAD       1   10 B     1        2
        crew1  WOULD LOAD       1   10 B     1        8

        Would load: 2 of 2. Nothing was changed.

        """
  })
}

test "a dry run lists what's protected, and nothing of a drive that's set aside" {
  on_machine(() => {
    plant_returned_drives()
    command = "maps crew1 crew2 --delete --protect '*.jpg' --protect 'field notes/'"
    result = run_command("{command} --dry-run")
    expect result.exit_code == 0 and result.stdout == """
        Edition b2da7523de09dae4: 2 files, 20 B

        crew1: protect field notes
        crew1: protect field notes/jan
        crew1: protect field notes/jan/tue.txt
        crew1: protect north/IMG_17.JPG
        crew1: protect south
        crew1: remove south.txt
        crew1: remove south/f30.pdf
        crew1: protect south/pole.jpg
        crew2: remove west
        crew2: remove west/f40.pdf

        DRIVE  STATE       COPIED  BYTES  KEPT  REMOVED  NOTE
        crew1  WOULD LOAD       1   10 B     1        2  6 protected
        crew2  WOULD LOAD       1   10 B     1        2

        Would load: 2 of 2. Nothing was changed.

        """

    expect run_command(command).exit_code == 0
    later = run_command("maps crew1 crew2 --dry-run --protect 'field notes' --protect /south")
    expect later.exit_code == 1 and later.stdout == """
        Edition b2da7523de09dae4: 2 files, 20 B

        DRIVE  STATE       COPIED  BYTES  KEPT  REMOVED  NOTE
        crew1  SET ASIDE        0    0 B     0        0  the source doesn't have north/IMG_17.JPG (--delete removes it)
        crew2  WOULD LOAD       0    0 B     2        0

        Would load: 1 of 2. Nothing was changed.

        """
  })
}

test "a dry run shows what each kind of pattern matches" {
  on_machine(() => {
    write_files([("maps/a/map", "feeder 11\n"), ("crew1/a/map", "feeder 11\n")])
    for name in "TODO a/todo a/x.txt a/b/y.txt .rc f1.pdf f?.pdf a/x.txt.bak".words() {
      write_file("crew1/{name}", "1\n")
    }

    patterns = "--protect /todo --protect 'a/*.txt' --protect '*rc' --protect 'f?.pdf'"
    result = run_command("maps crew1 --dry-run --delete {patterns}")
    expect result.exit_code == 0 and result.stdout == """
        Edition 1caeb30d537122e8: 1 file, 10 B

        crew1: protect .rc
        crew1: protect TODO
        crew1: remove a/b
        crew1: remove a/b/y.txt
        crew1: remove a/todo
        crew1: protect a/x.txt
        crew1: remove a/x.txt.bak
        crew1: remove f1.pdf
        crew1: protect f?.pdf

        DRIVE  STATE       COPIED  BYTES  KEPT  REMOVED  NOTE
        crew1  WOULD LOAD       0    0 B     1        5  4 protected

        Would load: 1 of 1. Nothing was changed.

        """
  })
}

test "a dry run only passes over the program's and the system's names at the top" {
  on_machine(() => {
    write_files([
      ("maps/east.pdf", "feeder 11\n"),
      ("maps/.fanout-part", "feed"),
      ("maps/lost+found/1", "scrap\n"),
      ("maps/north/lost+found", "feeder 12\n"),
      ("crew1/east.pdf", "feeder 11\n"),
      ("crew1/lost+found/2", "scrap\n"),
      ("crew1/System Volume Information/guid", "1\n"),
      ("crew1/north/.fanout-part", "feed"),
      ("crew1/north/System Volume Information/guid", "1\n"),
    ])

    result = run_command("maps crew1 --delete --dry-run")
    expect result.exit_code == 0 and result.stdout == """
        Edition d707e7e8160dda60: 2 files, 20 B

        crew1: remove north/.fanout-part
        crew1: remove north/System Volume Information
        crew1: remove north/System Volume Information/guid

        DRIVE  STATE       COPIED  BYTES  KEPT  REMOVED  NOTE
        crew1  WOULD LOAD       1   10 B     1        3

        Would load: 1 of 1. Nothing was changed.

        """
  })
}

test "each path takes one line, in byte order, whatever its name holds" {
  on_machine(() => {
    write_file("maps/index", "new")
    for name in ["é", system.decode_file_name([0x80]), "a\nb: remove c", "z\u{2028}"] {
      write_file("b\r/{name}", "")
    }

    expect run_command("maps 'b\r' --dry-run --delete").stdout.lines()[2..7] == [
      `b\x0d: remove a\x0ab: remove c`,
      `b\x0d: remove z\xe2\x80\xa8`,
      `b\x0d: remove \x{80}`,
      `b\x0d: remove é`,
      "",
    ]
  })
}

test "a dry run compares contents to the last byte" {
  on_machine(() => {
    map = long_map(10_000)
    at = each(0, 4096, 9999)
    write_files([("maps/1", map), ("maps/2", map), ("b/2", map)])
    write_file("b/1", "{map[..at]}x{map[at + 1..]}")
    result = run_command("maps b --dry-run --memory 48K")
    expect result.exit_code == 0 and row_of(result.stdout, "b") == "b WOULD LOAD 1 9.8 KiB 1 0"
  })
}

test "a dry run sets aside a drive that overlaps or shares the source" {
  on_machine(() => {
    write_file("maps/north/12", "feeder 12")
    name = each("12", ".fanout-ready", ".fanout-part")
    link("maps/north/12", "b/{name}")
    make_folders(["a"])
    before = disk_state()
    result = run_command("maps maps/north b a a --dry-run --delete")
    expect row_of(result.stdout, "maps/north").ends_with("it overlaps the source")
    expect row_of(result.stdout, "b").ends_with("it shares {name} with the source (a hard link)")
    expect result.stdout.count("it overlaps a") == 1 and disk_state() == before
  })
}

test "a dry run and a load keep each other out" with PageCache = FakeCache { slow: "b" } {
  on_machine(() => {
    write_files([("maps/index", "new"), ("b/index", "old")])
    (first, second) = each(("", " --dry-run"), (" --dry-run", ""))
    process = start_command("maps b{first}")
    wait(1s)
    expect row_of(run_command("maps b{second}").stdout, "b").ends_with("another run is loading it")
    expect process.wait_for_exit(1m) == 0
  })
}

test "a stalled drive doesn't hold up a dry run" {
  on_machine(() => {
    write_files([("maps/zone", long_map(60_000)), ("a/zone", long_map(60_000)), ("b/zone", "")])
    set_disk_fault(:stalled("b"))
    process = start_command("maps b a --dry-run --memory 72K")
    wait(5s)
    expect process.stderr() == "fanout: a would load\n"
    expect process.wait_for_exit(62s) == 1
    expect row_of(process.stdout(), "b") == "b SET ASIDE 0 0 B 0 0 stalled while opening the drive"
  })
}

test "no drive would load if the source changes during a dry run"
    with PageCache = FakeCache { slow: "b" } {
  on_machine(() => {
    write_files([("maps/index", "new"), ("maps/zone", long_map(60_000)), ("b/index", "old")])
    process = start_command("maps b --dry-run --memory 48K")
    wait(1s)
    write_file("maps/added", "now")
    expect process.wait_for_exit(1m) == 1
    expect row_of(process.stdout(), "b").contains("the source failed")
  })
}

// Drive b has 1,000 bytes free, and the edition needs more.
fn expect_row_with_and_without_dry_run(row: Str) {
  write_file("maps/zone", long_map(6000))
  main_host().edit_disk(disk => disk.free_bytes = 1000)
  before = disk_state()
  expect row_of(run_command("maps b --dry-run").stdout, "b") == row.replace("READY", "WOULD LOAD")
  expect disk_state() == before
  expect row_of(run_command("maps b").stdout, "b") == row
}

test "a dry run counts the room that the old mark and a leftover part would free" {
  on_machine(() => {
    (size, second_name, row) = each(
      (5120, "", "b READY 1 5.9 KiB 0 0"),
      (4096, "", "b SET ASIDE 0 0 B 0 0 full: it needs 904 more bytes"),
      (4096, "b/.fanout-ready", "b SET ASIDE 0 0 B 0 0 full: it needs 904 more bytes"),
      (5120, "backup/part", "b SET ASIDE 0 0 B 0 0 full: it needs 5000 more bytes"),
    )

    name = if second_name.is_empty() {
      each(".fanout-part", ".fanout-ready")
    } else {
      ".fanout-part"
    }

    write_file("b/{name}", long_map(size))
    if not second_name.is_empty() { link("b/{name}", second_name) }
    expect_row_with_and_without_dry_run(row)
  })
}

test "a dry run takes another spelling of a leftover part as the drive does" {
  on_machine(() => {
    write_file("b/.FANOUT-PART", long_map(5120))
    main_host().edit_disk(disk => disk.ignores_case = true)
    expect_row_with_and_without_dry_run("b READY 1 5.9 KiB 0 0")
  })
}

test "a dry run sets aside a drive with a full folder under one of the program's names" {
  on_machine(() => {
    name = each(".fanout-part", ".fanout-ready")
    write_file("b/{name}/inside", "")
    expect_row_with_and_without_dry_run("b SET ASIDE 0 0 B 0 0 b/{name}: the folder isn't empty")
  })
}

test "whatever fails, a dry run changes nothing" {
  set_time_limit(300s)
  on_machine(() => {
    write_files([("maps/index", "new"), ("b/index", "old"), ("b/retired", "")])
    write_files([("b/.fanout-ready", "edition of last year\n"), ("b/.fanout-part", "ne")])
    before = disk_state()
    _ = simulate(() => run_command("maps b --delete --dry-run"))
    expect disk_state() == before
  })
}
