// The whole program, with files that have more than one name.
import server/scenarios { read_file, run_command, wait, write_file }
import ./machine { FakeCache, files_in, link, make_folders, row_of }
import ./main
import ./page_cache { PageCache }

with scenarios, PageCache = FakeCache {}

test "a linked copy of the source is set aside, and the other drives are loaded" {
  scenarios.run(main.main, autostart: false, () => {
    write_file("maps/m7-new", "feeder 7")
    link("maps/m7-new", "archive/m7")
    make_folders(["crew1", "crew2"])
    wait(1s)

    result = run_command("maps archive crew1 crew2{each(" --delete", "")}")
    expect row_of(result.stdout, "archive")
      == "archive SET ASIDE 0 0 B 0 0 it shares m7 with the source (a hard link)"
    expect result.exit_code == 1 and result.stdout.ends_with("Ready to hand out: 2 of 3\n")
    expect read_file("archive/m7") == "feeder 7"
  })
}
