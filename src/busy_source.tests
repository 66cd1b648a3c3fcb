// The whole program, with a source that's another run's drive.
import server/scenarios { run_command, start_command, wait, write_file }
import ./machine { FakeCache, disk_state, files_in, make_folders }
import ./main
import ./page_cache { PageCache }

with scenarios, PageCache = FakeCache {}

test "a source that another run has half loaded is refused"
    with PageCache = FakeCache { slow: "stage" } {
  scenarios.run(main.main, autostart: false, () => {
    for name in "1 2 3 4".words() {
      write_file("new/{name}", "new")
      write_file("stage/{name}", "old")
    }

    make_folders(["crew"])
    first = start_command("new stage")
    wait(25s)
    expect files_in("stage") == ["1=new", "2=new", "3=old", "4=old"]

    before = disk_state()
    second = run_command("stage crew{each("", " --dry-run")}")
    expect second.exit_code == 2 and second.stdout == "" and disk_state() == before
    expect second.stderr == "fanout: can't use the source: another run is loading it\n"
    expect first.wait_for_exit(5m) == 0
  })
}
