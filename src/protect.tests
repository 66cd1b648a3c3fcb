// The whole program, with the crews' own files on the drives.
import server/scenarios {
  main_host, read_file, run_command, set_disk_fault, start_command, wait, write_file,
}
import ./machine {
  FakeCache, files_in, link, long_map, on_machine, plant_returned_drives, row_of, write_files,
}
import ./page_cache { PageCache }

with scenarios, PageCache = FakeCache {}

test "protected things stay while the rest is deleted, for that run alone" {
  on_machine(() => {
    plant_returned_drives()
    result = run_command("maps crew1 crew2 --delete --protect '*.jpg' --protect 'field notes/'")
    expect result.exit_code == 0 and result.stdout == """
        Edition b2da7523de09dae4: 2 files, 20 B

        DRIVE  STATE  COPIED  BYTES  KEPT  REMOVED  NOTE
        crew1  READY       1   10 B     1        2  6 protected
        crew2  READY       1   10 B     1        2

        Ready to hand out: 2 of 2

        """

    expect files_in("crew2") == files_in("maps")
    expect files_in("crew1") == [
      "east.pdf=feeder 11\n",
      "field notes/jan/tue.txt=fuse blown\n",
      "north/IMG_17.JPG=pole 17\n",
      "north/f12.pdf=feeder 12\n",
      "south/pole.jpg=pole 30\n",
    ]

    expect row_of(run_command("maps crew1 --delete").stdout, "crew1") == "crew1 READY 0 0 B 2 6"
  })
}

test "a map is loaded whatever it matches, and protecting doesn't need --delete" {
  on_machine(() => {
    write_files([
      ("maps/f12.pdf", "feeder 12\n"),
      ("maps/log.txt", "edition log\n"),
      ("crew1/f12.pdf", "feeder 12\n"),
      ("crew1/log.txt", "older log\n"),
      ("crew1/old/f9-red.pdf", "marked up\n"),
      ("crew2/f12-red.pdf", "marked up\n"),
      ("crew2/f9.pdf", "retired\n"),
    ])

    before = files_in("crew2")
    result = run_command("maps crew1 crew2 --protect '*-red.pdf' --protect 'log*'")
    expect result.exit_code == 1 and result.stdout == """
        Edition 667d070ac5be4a5f: 2 files, 22 B

        DRIVE  STATE      COPIED  BYTES  KEPT  REMOVED  NOTE
        crew1  READY           1   12 B     1        0  2 protected
        crew2  SET ASIDE       0    0 B     0        0  the source doesn't have f9.pdf (--delete removes it)

        Ready to hand out: 1 of 2

        """

    expect files_in("crew1") == files_in("maps") + ["old/f9-red.pdf=marked up\n"]
    expect files_in("crew2") == before
  })
}

test "a drive keeps all its files if the source needs a protected name" {
  on_machine(() => {
    write_files([
      ("maps/zone", "feeder 21\n"),
      ("maps/notes/key", "legend\n"),
      ("crew1/zone/pole.jpg", "pole 21\n"),
      ("crew1/retired", "retired\n"),
      ("crew2/notes", "fuse blown\n"),
      ("crew2/zone", "feeder 20\n"),
      ("crew3/zone/old", "retired\n"),
      ("crew3/notes/key", "Legend\n"),
      ("crew3/notes/mine", "fuse blown\n"),
    ])

    before = (files_in("crew1"), files_in("crew2"))
    result = run_command("maps crew1 crew2 crew3 --delete --protect '*.jpg' --protect notes")
    expect result.exit_code == 1 and result.stdout == """
        Edition c64bdb71ea13683d: 2 files, 17 B

        DRIVE  STATE      COPIED  BYTES  KEPT  REMOVED  NOTE
        crew1  SET ASIDE       0    0 B     0        0  zone is protected, and the source needs its name
        crew2  SET ASIDE       0    0 B     0        0  notes is protected, and the source needs its name
        crew3  READY           2   17 B     0        2  1 protected

        Ready to hand out: 1 of 3

        """

    expect (files_in("crew1"), files_in("crew2")) == before
    expect files_in("crew3") == (files_in("maps") + ["notes/mine=fuse blown\n"]).sorted()
  })
}

test "a needed name is reported before retired maps or room, but after a link or a mount" {
  on_machine(() => {
    write_files([("maps/zone", long_map(9000)), ("b/zone/pole.jpg", ""), ("b/retired", "")])
    main_host().edit_disk(disk => disk.free_bytes = 0)
    note = each(
      "zone is protected, and the source needs its name",
      "it shares zone/map.jpg with the source (a hard link)",
      "another disk is mounted at zone",
    )

    if note.contains("link") { link("maps/zone", "b/zone/map.jpg") }
    if note.contains("mounted") { main_host().edit_disk(disk => disk.mount("b/zone")) }
    result = run_command("maps b --protect '*.jpg'{each(" --delete", "")}")
    expect row_of(result.stdout, "b") == "b SET ASIDE 0 0 B 0 0 {note}"
  })
}

test "the count of protected things follows the note about falling behind" {
  on_machine(() => {
    write_files([("maps/zone", long_map(60_000)), ("a/zone", ""), ("b/pole.jpg", "")])
    set_disk_fault(:stalled("b"))
    process = start_command("maps a b --memory 72K --protect '*.jpg'")
    wait(30s)
    set_disk_fault(:ok)
    expect process.wait_for_exit(30s) == 0
    expect row_of(process.stdout(), "b").ends_with("fell behind, and caught up; 1 protected")
  })
}

test "a file that turns up during the load only leaves the drive ready if it's protected"
    with PageCache = FakeCache { slow: "b" } {
  on_machine(() => {
    write_files([("maps/index", "new"), ("b/south/pole.jpg", "")])
    process = start_command("maps b --delete --protect '*.jpg'")
    wait(5s)
    (name, row) = each(
      ("late.jpg", "b READY 1 3 B 0 0 3 protected"),
      ("late", "b SET ASIDE 1 3 B 0 0 south/late didn't match when it was read back"),
    )

    write_file("b/south/{name}", "")
    expect process.wait_for_exit(1m) == if name == "late" { 1 } else { 0 }
    expect row_of(process.stdout(), "b") == row
  })
}

test "a protected file isn't room to be freed, under any of its names" {
  on_machine(() => {
    write_files([("maps/zone", long_map(8192)), ("b/pole.jpg", long_map(4096)), ("b/retired", "")])
    link("b/pole.jpg", each("b/copy.jpg", "b/copy", "b/zone"))
    main_host().edit_disk(disk => disk.free_bytes = 8000)
    before = files_in("b")
    expect row_of(run_command("maps b --delete --protect '*.jpg'").stdout, "b")
      == "b SET ASIDE 0 0 B 0 0 full: it needs 192 more bytes"
    expect files_in("b") == before
    expect run_command("maps b --delete").exit_code == 0
  })
}

test "a protected name that the drive can't tell from a needed one sets it aside" {
  on_machine(() => {
    (held, named) = each(
      ("LEGEND.JPG", "LEGEND.JPG"),
      ("north/Étang.jpg", "north/Étang.jpg"),
      ("INDEX/pole.jpg", "INDEX"),
      ("North/pole.jpg", "North"),
      (".FANOUT-PART", ".FANOUT-PART"),
      (".Fanout-Ready", ".Fanout-Ready"),
    )

    for name in ["legend.jpg", "index", "north/étang.jpg"] { write_file("maps/{name}", "new") }
    write_files([("b/{held}", "the crew's"), ("b/retired", "")])
    ignores_case = each(true, false)
    main_host().edit_disk(disk => disk.ignores_case = ignores_case)
    before = files_in("b")
    row = row_of(run_command("maps b --delete --protect '*.jpg' --protect '.*'").stdout, "b")
    if ignores_case {
      expect row == "b SET ASIDE 0 0 B 0 0 {named} is protected, and the source needs its name"
      expect files_in("b") == before
    } else {
      expect row.starts_with("b READY 3 9 B 0 1") and read_file("b/{held}") == "the crew's"
    }
  })
}

test "another spelling that isn't protected is removed, even if it's a link to a protected file" {
  on_machine(() => {
    write_files([("maps/index", "new"), ("maps/north/12", "feeder 12")])
    write_files([("b/pole.jpg", "pole 17"), ("b/NORTH/12", "feeder 11")])
    link("b/pole.jpg", "b/INDEX")
    main_host().edit_disk(disk => disk.ignores_case = true)
    expect row_of(run_command("maps b --delete --protect '*.jpg'").stdout, "b")
      == "b READY 2 12 B 0 3 1 protected"
    expect files_in("b") == files_in("maps") + ["pole.jpg=pole 17"]
  })
}

test "a new map isn't put over a protected file that the survey didn't see"
    with PageCache = FakeCache { slow: "b" } {
  on_machine(() => {
    write_files([("maps/index", "new"), ("maps/legend.jpg", "new")])
    write_files([("b/index", "new"), ("b/pole.jpg", "pole 17")])
    main_host().edit_disk(disk => disk.ignores_case = true)
    process = start_command("maps b --protect '*.jpg'")
    wait(5s)
    write_file("b/LEGEND.JPG", "the crew's")
    expect process.wait_for_exit(1m) == 1 and read_file("b/LEGEND.JPG") == "the crew's"
    expect row_of(process.stdout(), "b") == "b SET ASIDE 0 0 B 1 0 b/legend.jpg: it already exists"
  })
}
