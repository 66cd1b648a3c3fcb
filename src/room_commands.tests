// The whole program, with a drive that has little room to spare. The rest of this subject is in
// room.tests, which has a fake disk in place of a simulated machine. One file can't have both.
import server/scenarios { main_host, run_command, write_file }
import ./machine { FakeCache, files_in, little_memory, long_map, row_of, with_zone_map }
import ./page_cache { PageCache }

with scenarios, PageCache = FakeCache {}

test "a drive that's too small keeps its old maps" {
  with_zone_map(60_000, () => {
    main_host().edit_disk(disk => disk.free_bytes = 1000)
    result = run_command("maps b")
    expect row_of(result.stdout, "b").starts_with("b SET ASIDE 0 0 B 0 0 full: it needs")
    expect files_in("b") == ["index=old", "zone=old zone"]
  })
}

test "a drive that's too small loses nothing, even with --delete" {
  with_zone_map(60_000, () => {
    write_file("b/retired", "gone")
    before = files_in("b")
    main_host().edit_disk(disk => disk.free_bytes = 1000)
    result = run_command("maps b --delete")
    expect row_of(result.stdout, "b").starts_with("b SET ASIDE 0 0 B 0 0 full: it needs")
    expect files_in("b") == before
  })
}

test "a map of the same size is replaced without room for both, wherever it first differs" {
  with_zone_map(1_000_000, () => {
    (zone, at) = (long_map(1_000_000), each(0, 500_000, 999_999))
    write_file("b/index", "new")
    write_file("b/zone", "{zone[..at]}x{zone[at + 1..]}")
    main_host().edit_disk(disk => disk.free_bytes = 40 << 10)
    result = run_command("maps b {little_memory}")
    expect row_of(result.stdout, "b") == "b READY 1 976.6 KiB 1 0"
    expect files_in("b") == files_in("maps") and not result.stdout.contains("read again")
  })
}

test "a drive with room for only one edition is loaded" {
  with_zone_map(60_000, () => {
    write_file("b/zone", long_map(59_000))
    main_host().edit_disk(disk => disk.free_bytes = 5000)
    expect run_command("maps b").exit_code == 0
    expect files_in("b") == files_in("maps")
  })
}
