// The whole program, with --dry-run.
import server/scenarios { main_host, run_command, set_disk_fault, start_command, wait, write_file }
import ./machine {
  FakeCache, disk_state, link, long_map, make_folders, plant_returned_drives, row_of, write_files,
}
import ./main
import ./page_cache { PageCache }

with scenarios, PageCache = FakeCache {}

test "a dry run says which drives would load, and changes nothing" {
  scenarios.run(main.main, autostart: false, () => {
    plant_returned_drives()
    before = disk_state()
    result = run_command(
      "maps crew1 crew2 --dry-run --protect 'field notes' --protect /south --protect west"
    )
    expect result.exit_code == 1 and disk_state() == before
    expect row_of(result.stdout, "crew2") == "crew2 WOULD LOAD 1 10 B 1 0 2 protected"
    expect result.stdout.ends_with("Would load: 1 of 2. Nothing was changed.\n")
    expect result.stderr.contains("fanout: crew2 would load")
      and not result.stderr.contains("ready")
  })
}

test "a dry run compares contents to the last byte" {
  scenarios.run(main.main, autostart: false, () => {
    map = long_map(10_000)
    at = each(0, 4096, 9999)
    write_files([("maps/1", map), ("maps/2", map), ("b/2", map)])
    write_file("b/1", "{map[..at]}x{map[at + 1..]}")
    result = run_command("maps b --dry-run --memory 48K")
    expect result.exit_code == 0 and row_of(result.stdout, "b") == "b WOULD LOAD 1 9.8 KiB 1 0"
  })
}

test "a dry run sets aside a drive that overlaps or shares the source" {
  scenarios.run(main.main, autostart: false, () => {
    write_file("maps/north/12", "feeder 12")
    name = each("12", ".fanout-ready", ".fanout-part")
    link("maps/north/12", "b/{name}")
    make_folders(["a"])
    before = disk_state()
    result = run_command("maps maps/north b a a --dry-run --delete")
    expect row_of(result.stdout, "maps/north").ends_with("it overlaps the source")
    expect row_of(result.stdout, "b").ends_with("it shares {name} with the source (a hard link)")
    expect result.stdout.count("it overlaps a") == 1 and disk_state() == before
  })
}

test "a dry run and a load keep each other out" with PageCache = FakeCache { slow: "b" } {
  scenarios.run(main.main, autostart: false, () => {
    write_files([("maps/index", "new"), ("b/index", "old")])
    (first, second) = each(("", " --dry-run"), (" --dry-run", ""))
    process = start_command("maps b{first}")
    wait(1s)
    expect row_of(run_command("maps b{second}").stdout, "b").ends_with("another run is loading it")
    expect process.wait_for_exit(1m) == 0
  })
}

test "a stalled drive doesn't hold up a dry run" {
  scenarios.run(main.main, autostart: false, () => {
    write_files([("maps/zone", long_map(60_000)), ("a/zone", long_map(60_000)), ("b/zone", "")])
    set_disk_fault(:stalled("b"))
    process = start_command("maps b a --dry-run --memory 72K")
    wait(5s)
    expect process.stderr() == "fanout: a would load\n"
    expect process.wait_for_exit(62s) == 1
    expect row_of(process.stdout(), "b") == "b SET ASIDE 0 0 B 0 0 stalled while opening the drive"
  })
}

test "no drive would load if the source changes during a dry run"
    with PageCache = FakeCache { slow: "b" } {
  scenarios.run(main.main, autostart: false, () => {
    write_files([("maps/index", "new"), ("maps/zone", long_map(60_000)), ("b/index", "old")])
    process = start_command("maps b --dry-run --memory 48K")
    wait(1s)
    write_file("maps/added", "now")
    expect process.wait_for_exit(1m) == 1
    expect row_of(process.stdout(), "b").contains("the source failed")
  })
}
