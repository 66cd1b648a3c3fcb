// The whole program, with --report.
import server/scenarios {
  main_host, read_file, run_command, set_disk_fault, start_command, wait, write_file,
}
import ./machine {
  FakeCache, disk_state, files_in, is_marked, link, make_folders, on_machine, row_of, symlink,
  with_drives, write_files,
}
import ./page_cache { PageCache }

with scenarios, PageCache = FakeCache {}

const heading = "drive,state,edition,copied,bytes,kept,removed,note\n"
const a_is_ready = "a,READY,be80874e4eaa6d7d,2,12,0,0,\n"
const b_is_ready = "b,READY,be80874e4eaa6d7d,1,3,1,0,\n"

fn with_old_report(scene: fn()) {
  with_drives(() => {
    write_file("records/load.csv", "last month\n")
    scene()
  })
}

test "the report replaces an older one, with a row for each drive in the table's order" {
  on_machine(() => {
    write_files([
      ("maps/east.pdf", "feeder 11\n"),
      ("maps/north/f12.pdf", "feeder 12\n"),
      ("crew1/east.pdf", "feeder 10\n"),
      ("crew1/pole.jpg", "pole 17\n"),
      ("crew2/east.pdf", "feeder 11\n"),
      ("crew2/west/f40.pdf", "retired\n"),
    ])

    write_file("records/load.csv", "an older and longer record\n".repeat(8))
    result = run_command("maps crew2 crew1 --delete --protect '*.jpg' --report records/load.csv")
    expect result.exit_code == 0
    expect result.stdout == """
        Edition b2da7523de09dae4: 2 files, 20 B

        DRIVE  STATE  COPIED  BYTES  KEPT  REMOVED  NOTE
        crew2  READY       1   10 B     1        2
        crew1  READY       2   20 B     0        0  1 protected

        Ready to hand out: 2 of 2

        """

    expect read_file("records/load.csv") == """
        drive,state,edition,copied,bytes,kept,removed,note
        crew2,READY,b2da7523de09dae4,1,10,1,2,
        crew1,READY,b2da7523de09dae4,2,20,0,0,1 protected

        """

    expect files_in("records").size == 1  // No temporary file is left.
  })
}

test "the report has exact bytes, quotes where they're needed, and no edition if set aside" {
  on_machine(() => {
    write_file("maps/f12.pdf", "feeder 12\n".repeat(150))
    write_files([
      ("truck 4, north/f12.pdf", "feeder 10\n"),
      (`truck 5/4" duct.pdf`, "retired\n"),
      ("records/dec.csv", "last month\n"),
    ])

    result = run_command("maps 'truck 4, north' 'truck 5' --report records/jan.csv")
    expect result.exit_code == 1
    expect result.stdout == """
        Edition c806ea01795f3304: 1 file, 1.5 KiB

        DRIVE           STATE      COPIED    BYTES  KEPT  REMOVED  NOTE
        truck 4, north  READY           1  1.5 KiB     0        0
        truck 5         SET ASIDE       0      0 B     0        0  the source doesn't have 4" duct.pdf (--delete removes it)

        Ready to hand out: 1 of 2

        """

    expect read_file("records/jan.csv") == """
        drive,state,edition,copied,bytes,kept,removed,note
        "truck 4, north",READY,c806ea01795f3304,1,1500,0,0,
        truck 5,SET ASIDE,,0,0,0,0,"the source doesn't have 4"" duct.pdf (--delete removes it)"

        """

    expect files_in("records").size == 2 and read_file("records/dec.csv") == "last month\n"
  })
}

test "the report has the drives that are set aside, and a later one can't go on the ready drive" {
  on_machine(() => {
    write_files([
      ("maps/east.pdf", "feeder 11\n"),
      ("maps/north/f12.pdf", "feeder 12\n"),
      ("crew1/east.pdf", "feeder 10\n"),
      ("records/load.csv", "old\n"),
      ("archive/load.csv", "old\n"),
    ])

    result = run_command("maps gone maps/north crew1 --report records/load.csv")
    expect result.exit_code == 1 and result.stdout == """
        Edition b2da7523de09dae4: 2 files, 20 B

        DRIVE       STATE      COPIED  BYTES  KEPT  REMOVED  NOTE
        gone        SET ASIDE       0    0 B     0        0  gone: no such file or folder
        maps/north  SET ASIDE       0    0 B     0        0  it overlaps the source
        crew1       READY           2   20 B     0        0

        Ready to hand out: 1 of 3

        """

    expect files_in("records").size == 1 and read_file("records/load.csv") == """
        drive,state,edition,copied,bytes,kept,removed,note
        gone,SET ASIDE,,0,0,0,0,gone: no such file or folder
        maps/north,SET ASIDE,,0,0,0,0,it overlaps the source
        crew1,READY,b2da7523de09dae4,2,20,0,0,

        """

    expect_refusal("maps archive --delete --report crew1/load.csv", "marked ready")
  })
}

test "there's a report even if no drive could be opened" {
  with_old_report(() => {
    expect run_command("maps gone --report load.csv").exit_code == 1
    expect read_file("load.csv")
      == "{heading}gone,SET ASIDE,,0,0,0,0,gone: no such file or folder\n"
  })
}

test "Ctrl-C still saves the report" with PageCache = FakeCache { slow: "b" } {
  with_old_report(() => {
    process = start_command("maps a b --report records/load.csv")
    wait(5s)
    process.signal(:int)
    expect process.wait_for_exit(1s) == 130
    expect read_file("records/load.csv")
      == "{heading}{a_is_ready}b,SET ASIDE,,0,0,0,0,interrupted\n"
  })
}

test "the report is saved even if the table is lost" with PageCache = FakeCache { slow: "b" } {
  with_old_report(() => {
    process = start_command("maps a b --report records/load.csv")
    process.close_output()
    expect process.wait_for_exit(1m) == 3 and process.stderr().contains("the table was lost")
    expect read_file("records/load.csv") == "{heading}{a_is_ready}{b_is_ready}"
  })
}

test "the table is printed even if the report can't be saved"
    with PageCache = FakeCache { slow: "b" } {
  with_old_report(() => {
    process = start_command("maps a b --report records/load.csv")
    wait(5s)
    fault: scenarios.DiskFault = each(:full, :error, :stalled("records"))
    set_disk_fault(fault)
    if each(false, true) { process.signal(:int) }
    expect process.wait_for_exit(2m) == 3 and process.stderr().contains("--report")
    expect row_of(process.stdout(), "a") == "a READY 2 12 B 0 0"
    expect read_file("records/load.csv") == "last month\n"

    // A disk that has hung keeps the temporary file until the next save.
    if fault is :stalled(_) {
      set_disk_fault(:ok)
      expect run_command("maps a --report records/load.csv").exit_code == 0
    }

    expect files_in("records").size == 1
  })
}

fn expect_refusal(arguments: Str, message: Str) {
  before = disk_state()
  result = run_command(arguments)
  expect result.exit_code == 2 and result.stdout == ""
  expect result.stderr.contains(message)
  expect disk_state() == before
}

test "a wrong --report exits with 2, and changes nothing" {
  on_machine(() => {
    write_files([
      ("maps/f12.pdf", "feeder 12\n"),
      ("crew1/f9.pdf", "retired\n"),
      ("records/load.csv", "old\n"),
    ])
    symlink("records", "to-folder")
    symlink("missing/load.csv", "to-nowhere")
    (options, message) = each(
      ("--report ''", "--report"),
      ("--report --dry-run", "--report"),
      ("--dry-run --report records/load.csv", "--report can't be given with --dry-run"),
      ("--report missing/load.csv", "--report can't be used: its folder doesn't exist"),
      ("--report missing/.", "--report can't be used: it names a folder"),
      ("--report missing/./load.csv", "--report can't be used: its folder doesn't exist"),
      ("--report records/load.csv/jan", "--report can't be used: its folder doesn't exist"),
      ("--report to-nowhere", "--report can't be used: its folder doesn't exist"),
      ("--report records", "--report can't be used: it names a folder"),
      ("--report records/new/", "--report can't be used: it names a folder"),
      ("--report to-folder", "--report can't be used: it names a folder"),
      ("--report /dev/load.csv", "--report can't be used: it names a special file"),
      ("--report /dev/null", "--report can't be used: it names a special file"),
    )

    expect_refusal("maps crew1 --delete {options}", message)
    expect run_command("maps crew1 --delete --dry-run").stdout == """
        Edition 330d1ea3b39bcfc3: 1 file, 10 B

        crew1: remove f9.pdf

        DRIVE  STATE       COPIED  BYTES  KEPT  REMOVED  NOTE
        crew1  WOULD LOAD       1   10 B     0        1

        Would load: 1 of 1. Nothing was changed.

        """
  })
}

test "no other run that exits with 2 makes or changes a report" {
  with_old_report(() => {
    (arguments, message) = each(("nowhere b", "the source"), ("maps b --memory 1K", "--memory"))
    expect_refusal("{arguments} --report records/{each("load", "new")}.csv", message)
  })
}

test "a report's folder that has hung or is denied doesn't stop the load" {
  with_old_report(() => {
    if each(false, true) {
      set_disk_fault(:stalled("records"))
    } else {
      main_host().edit_disk(disk => disk.denied = ["records", "records/load.csv"])
    }

    process = start_command("maps a b --report records/load.csv --stall-timeout 10s")
    expect process.wait_for_exit(23s) == 3 and process.stderr().contains("--report wasn't saved")
    expect process.stdout().ends_with("Ready to hand out: 2 of 2\n")
    expect read_file("records/load.csv") == "last month\n"
  })
}

test "a report is saved through a link" {
  with_old_report(() => {
    target: Path = each("records/load.csv", "records/new.csv")
    symlink(target, "latest")
    expect run_command("maps a --report {each("latest", "records/./../latest")}").exit_code == 0
    expect read_file(target.display()) == "{heading}{a_is_ready}"
  })
}

test "the report is never saved in the source or on a drive" {
  with_old_report(() => {
    write_files([
      ("b/hours.csv", "the crew's"),
      ("maps/lost+found/1", ""),
      ("loaded/.fanout-ready", "edition of last year\n"),
      ("loaded/north/12", "feeder 12"),
    ])

    link("maps/index", "records/linked")
    symlink("maps/index", "to-map")
    symlink("a/new.csv", "to-new")
    symlink("b", "to-b")
    (file, message) = each(
      ("maps/index", "it's inside the source"),
      ("maps/north/new.csv", "it's inside the source"),
      ("maps/lost+found/1", "it's inside the source"),
      ("to-map", "it's inside the source"),
      ("records/linked", "it's a hard link to a file of the source"),
      ("a/new.csv", "it's inside a"),
      ("a/.fanout-ready", "it's inside a"),
      ("to-new", "it's inside a"),
      ("b/hours.csv", "it's inside to-b"),
      ("records/../to-b/north/12", "it's inside to-b"),
      ("loaded/.fanout-ready", "it's inside /here/loaded, which is marked ready"),
      ("loaded/north/new.csv", "it's inside /here/loaded, which is marked ready"),
    )

    expect_refusal(
      "maps a to-b --protect hours.csv --report {file}",
      "--report can't be used: {message}",
    )
  })
}

test "the report may be beside or above the source and the drives" {
  with_old_report(() => {
    make_folders(["ab"])
    file = each("maps.csv", "a.csv", "ab/load.csv")
    expect run_command("maps a --report {each("", "a/../")}{file}").exit_code == 0
    expect read_file(file) == "{heading}{a_is_ready}"
  })
}

test "the report may be on a disk that has no locks" {
  with_old_report(() => {
    main_host().edit_disk(disk => disk.has_flock = false)
    expect run_command("maps gone --report records/load.csv").exit_code == 1
    expect read_file("records/load.csv") is some(text) and text.starts_with(heading)
  })
}

test "a report that comes to lead to a map during the load isn't saved"
    with PageCache = FakeCache { slow: "b" } {
  with_old_report(() => {
    write_file("c/retired", "kept")
    process = start_command("maps a b c --report latest")
    wait(5s)
    target: Path = each("maps/index", "a/index", "c/retired")
    symlink(target, "latest")
    expect process.wait_for_exit(1m) == 3
    expect process.stderr().contains("--report wasn't saved: it's inside")
    expect files_in("maps") == ["index=new", "north/12=feeder 12"]
    expect files_in("a") == files_in("maps") and files_in("c") == ["retired=kept"]
  })
}

test "the report isn't saved on a drive that another run is loading"
    with PageCache = FakeCache { slow: "b" } {
  with_old_report(() => {
    first = start_command("maps b")
    wait(1s)
    expect_refusal("maps a --report {each("b", "b/north")}/load.csv", "another run is loading")
    expect first.wait_for_exit(1m) == 0
  })
}

test "a stalled drive holds up neither the other drives nor the report" {
  with_old_report(() => {
    set_disk_fault(:stalled("b"))
    process = start_command("maps b a --report records/load.csv")
    wait(5s)
    expect is_marked("a")
    expect process.wait_for_exit(64s) == 1
    expect read_file("records/load.csv")
      == "{heading}b,SET ASIDE,,0,0,0,0,stalled while opening the drive\n{a_is_ready}"
  })
}

// Drive b has to be slow, so that the report's disk hangs after its first check.
fn interrupt_hung_save() -> scenarios.HostProcess {
  process = start_command("maps b --report records/load.csv")
  wait(1s)
  set_disk_fault(:stalled("records"))
  wait(45s)
  expect process.stderr() == "fanout: b is ready\n"
  process.signal(:int)
  process
}

test "Ctrl-C during the save lets it finish" with PageCache = FakeCache { slow: "b" } {
  with_old_report(() => {
    process = interrupt_hung_save()
    wait(4s)
    set_disk_fault(:ok)
    expect process.wait_for_exit(1s) == 130
    expect row_of(process.stdout(), "b") == "b READY 1 3 B 1 0"
    expect read_file("records/load.csv") == "{heading}{b_is_ready}"
  })
}

test "Ctrl-C gives up on a save that has hung" with PageCache = FakeCache { slow: "b" } {
  with_old_report(() => {
    process = interrupt_hung_save()
    expect process.wait_for_exit(6s) == 3
    expect row_of(process.stdout(), "b") == "b READY 1 3 B 1 0"
    expect process.stderr().contains("--report wasn't saved: interrupted")
    expect read_file("records/load.csv") == "last month\n"
  })
}

test "of two runs that save one report at once, one has the whole file" {
  with_old_report(() => {
    runs = ["a", "b"].map(drive => start_command("maps {drive} --report records/load.csv"))
    expect runs.all(run => run.wait_for_exit(1m) == 0)
    saved = read_file("records/load.csv")
    expect saved == "{heading}{a_is_ready}" or saved == "{heading}{b_is_ready}"
  })
}

test "whatever fails, the report is old or whole, and agrees with the table and the mark" {
  set_time_limit(300s)
  with_old_report(() => {
    result = simulate(() => run_command("maps b gone --report records/load.csv"))
    scenarios.power_loss()
    saved = read_file("records/load.csv") else panic("the report has gone")
    if saved == "last month\n" {
      expect result.exit_code is not (0 | 1)
      expect result.stdout == "" or (result.exit_code == 3 and result.stderr.contains("--report"))
      return
    }

    expect result.exit_code != 2 and saved.starts_with(heading) and saved.ends_with("\n")
    [_, b, gone] = saved.lines() else panic("a row is missing")
    expect gone.starts_with("gone,SET ASIDE,,0,0,0,0,")

    is_ready = "{b}\n" == b_is_ready
    expect is_ready or b.starts_with("b,SET ASIDE,,")
    if is_ready {
      expect read_file("b/.fanout-ready") == "edition be80874e4eaa6d7d\n"
    }

    if result.stdout != "" {
      expect is_ready == row_of(result.stdout, "b").starts_with("b READY")
    }
  })
}
