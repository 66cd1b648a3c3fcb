// The whole program, with drives and sources that misbehave.
import sim
import server/scenarios {
  main_host, read_file, run_command, set_disk_fault, start_command, wait, write_file,
}
import ./machine {
  FakeCache, files_in, is_marked, little_memory, make_folders, row_of, with_zone_map,
}
import ./page_cache { PageCache }

with scenarios, PageCache = FakeCache {}

test "a stalled drive doesn't stop the other, and is set aside in time" {
  with_zone_map(60_000, () => {
    set_disk_fault(:stalled("b"))
    process = start_command("maps {each("a b", "b a")} {little_memory}")
    wait(5s)
    expect is_marked("a") and files_in("a") == files_in("maps")

    expect process.wait_for_exit(62s) == 1
    expect row_of(process.stdout(), "b") == "b SET ASIDE 0 0 B 0 0 stalled while opening the drive"
  })
}

test "a drive that comes back before the timeout catches up" {
  with_zone_map(60_000, () => {
    set_disk_fault(:stalled("b"))
    process = start_command("maps a b {little_memory}")
    wait(30s)
    set_disk_fault(:ok)
    expect process.wait_for_exit(30s) == 0
    expect row_of(process.stdout(), "b").ends_with("fell behind, and caught up")
    expect process.stdout().contains("40.0 KiB read again to catch up")
    expect files_in("b") == files_in("maps")
  })
}

test "a stalled drive is waited for as long as --patience says" {
  with_zone_map(60_000, () => {
    set_disk_fault(:stalled("b"))
    process = start_command("maps a b {little_memory} --patience 20s")
    wait(19s)
    expect not is_marked("a")
    wait(3s)
    expect is_marked("a")
    expect process.wait_for_exit(1m) == 1
  })
}

test "--stall-timeout holds for the source too" {
  with_zone_map(60_000, () => {
    set_disk_fault(:stalled("b"))
    process = start_command("maps a b {little_memory} --stall-timeout 10s")
    wait(each(1s, 5s))  // during the shared read, or after it
    set_disk_fault(:stalled("maps"))
    expect process.wait_for_exit(13s) == 1
  })
}

test "sixty stalled drives don't stop the last one" {
  with_zone_map(100, () => {
    laggards = List.filled_by(60, i => "hub/{i}")
    for drive in laggards { make_folders([drive]) }
    set_disk_fault(:stalled("hub"))
    process = start_command("maps {laggards.join(" ")} a")
    wait(5s)
    expect is_marked("a")

    set_disk_fault(:ok)
    expect process.wait_for_exit(30s) == 0
  })
}

test "laggards that come back together share one second read" {
  with_zone_map(100_000, () => {
    make_folders(["hub/1", "hub/2", "hub/3"])
    set_disk_fault(:stalled("hub"))
    process = start_command("maps hub/1 hub/2 hub/3 a --memory 200K")
    wait(5s)
    set_disk_fault(:stalled("maps"))  // They all want the first chunk before any has read it.
    wait(5s)
    set_disk_fault(:ok)
    expect process.wait_for_exit(30s) == 0

    // The window has the last 18 of the 25 chunks.
    expect process.stdout().contains("28.0 KiB read again to catch up")
  })
}

test "the run ends at once if every drive is set aside" {
  with_zone_map(60_000, () => {
    process = start_command("maps gone lost {little_memory}")
    expect process.wait_for_exit(1s) == 1
    expect process.stdout().starts_with("Unfinished edition")
  })
}

test "a laggard isn't given a later edition than the others"
    with PageCache = FakeCache { slow: "b" } {
  with_zone_map(60_000, () => {
    process = start_command("maps a b {little_memory}")
    wait(5s)
    write_file("maps/zone", "x".repeat(60_000))
    expect process.wait_for_exit(5m) == 1
    expect row_of(process.stdout(), "a").starts_with("a READY")
    expect row_of(process.stdout(), "b").contains("SET ASIDE 0 0 B 0 0 the source failed")
    expect files_in("b") == ["index=old", "zone=old zone"] and not is_marked("b")
  })
}

test "no drive is ready if the source changes during the shared read"
    with PageCache = FakeCache { slow: "b" } {
  with_zone_map(60_000, () => {
    process = start_command("maps a b {little_memory}")
    wait(1s)
    write_file(each("maps/index", "maps/zone", "maps/added"), "now")
    expect process.wait_for_exit(5m) == 1
    expect process.stdout().count("the source failed") == 2
    expect not is_marked("a") and not is_marked("b")
  })
}

test "a source that hangs ends the run" with PageCache = FakeCache { slow: "b" } {
  with_zone_map(60_000, () => {
    process = start_command("maps a b {little_memory}")
    wait(1s)
    set_disk_fault(:stalled("maps"))
    expect process.wait_for_exit(3m) == 1
    expect row_of(process.stdout(), "a")
      .ends_with("the source failed: stalled while reading maps/zone")
    expect not is_marked("a") and not is_marked("b")
  })
}

test "a source that hangs on the catch-up group is given up on just once" {
  with_zone_map(100_000, () => {
    make_folders(["hub/1", "hub/2", "hub/3"])
    set_disk_fault(:stalled("hub"))
    process = start_command("maps hub/1 hub/2 hub/3 a --memory 200K")
    wait(5s)
    set_disk_fault(:stalled("maps"))
    expect process.wait_for_exit(70s) == 1
    expect row_of(process.stdout(), "a").starts_with("a READY")
    expect process.stdout().count("the source failed: stalled while reading maps/index") == 3
  })
}

type Laggards = Int where 1 <= it <= 6
type Seconds = Int where 1 <= it <= 12

test "whenever the source hangs, the run ends in one timeout, and no drive is blamed" (
  count: Laggards,
  hangs_after: Seconds,
  has_leader: Bool,
) with PageCache = FakeCache { slow: "b" } {
  with_zone_map(120_000, () => {
    drives = List.filled_by(count, i => "hub/{i}") + ["b"] + if has_leader { ["a"] } else { [] }
    for drive in drives { make_folders([drive]) }
    set_disk_fault(:stalled("hub"))
    process = start_command("maps {drives.join(" ")} --memory 216K")
    wait(1s * hangs_after)

    // Once b has caught up, what it read may be all that the others need.
    may_be_spared = has_leader and hangs_after > 10
    set_disk_fault(:stalled("maps"), optional: may_be_spared)

    // The watchdog may be a tenth late, and b may take 10 s to come to its next chunk.
    exit_code = process.wait_for_exit(77s)
    is_all_loaded = drives.all(drive => files_in(drive) == files_in("maps"))
    expect exit_code == if may_be_spared and is_all_loaded { 0 } else { 1 }
    for drive in drives {
      outcome = if is_marked(drive) { "READY" } else { "the source failed" }
      expect row_of(process.stdout(), drive).contains(outcome)
    }
  })
}

test "a drive whose cache can't be dropped for want of a thread is the only one set aside"
    with PageCache = FakeCache { starved: each("a", "b") } {
  sim.allow_panics(1)
  with_zone_map(100, () => {
    (starved, other) = if PageCache.starved == "a" { ("a", "b") } else { ("b", "a") }
    result = run_command("maps a b")
    expect result.exit_code == 1 and is_marked(other) and not is_marked(starved)
    expect row_of(result.stdout, starved).ends_with("ran short of open files, threads or file size")
  })
}

test "a missing drive isn't made, and a disk that's mounted inside one isn't emptied" {
  with_zone_map(100, () => {
    write_file("b/other/keep", "precious")
    main_host().edit_disk(disk => disk.mount("b/other"))
    result = run_command("maps a b gone --delete")
    expect row_of(result.stdout, "a").starts_with("a READY")
    expect row_of(result.stdout, "b").ends_with("another disk is mounted at other")
    expect row_of(result.stdout, "gone").ends_with("no such file or folder")
    expect read_file("b/other/keep") == "precious" and files_in("gone").is_empty()
  })
}

test "whatever fails, each map is whole, a mark is true, and another run finishes the job" {
  set_time_limit(300s)
  with_zone_map(5000, () => {
    write_file("b/retired", "gone")
    write_file("b/.fanout-ready", "edition of last year\n")
    (maps, old_set) = (files_in("maps"), files_in("b"))
    result = simulate(() => run_command("maps a b --delete {little_memory}"))
    scenarios.power_loss()

    for drive in ["a", "b"] {
      files = files_in(drive)
      expect files.all(
        file => maps.has(file) or old_set.has(file) or file.starts_with(".fanout-part=")
      )
      if row_of(result.stdout, drive).contains("READY") {
        expect is_marked(drive) and files == maps
      }

      if read_file("{drive}/.fanout-ready") is some(mark) {
        expect files == if mark.contains("last year") { old_set } else { maps }
      }
    }

    expect files_in("maps") == maps
    expect run_command("maps a b --delete").exit_code == 0
    expect files_in("a") == maps and files_in("b") == maps
  })
}
