// The whole program, with subfolders that were once loaded as drives of their own.
import server/scenarios { main_host, read_file, run_command, write_file }
import ./machine { FakeCache, files_in, row_of, write_files }
import ./main
import ./page_cache { PageCache }

with scenarios, PageCache = FakeCache {}

test "a mark in a subfolder isn't copied, and only --delete removes one" {
  scenarios.run(main.main, autostart: false, () => {
    write_files([
      ("maps/east.pdf", "feeder 11\n"),
      ("maps/north/f12.pdf", "feeder 12\n"),
      ("maps/north/.fanout-ready", "edition 330d1ea3b39bcfc3\n"),
      ("crew1/east.pdf", "feeder 10\n"),
      ("crew2/north/f12.pdf", "feeder 12\n"),
      ("crew2/north/.fanout-ready", "edition 330d1ea3b39bcfc3\n"),
    ])

    refused = run_command("maps crew1 crew2")
    expect refused.exit_code == 1 and refused.stdout == """
        Edition b2da7523de09dae4: 2 files, 20 B

        DRIVE  STATE      COPIED  BYTES  KEPT  REMOVED  NOTE
        crew1  READY           2   20 B     0        0
        crew2  SET ASIDE       0    0 B     0        0  the source doesn't have north/.fanout-ready (--delete removes it)

        Ready to hand out: 1 of 2

        """

    dry = run_command("maps crew1 crew2 --delete --dry-run")
    expect dry.exit_code == 0 and dry.stdout == """
        Edition b2da7523de09dae4: 2 files, 20 B

        crew2: remove north/.fanout-ready

        DRIVE  STATE       COPIED  BYTES  KEPT  REMOVED  NOTE
        crew1  WOULD LOAD       0    0 B     2        0
        crew2  WOULD LOAD       1   10 B     1        1

        Would load: 2 of 2. Nothing was changed.

        """

    loaded = run_command("maps crew1 crew2 --delete")
    expect loaded.exit_code == 0 and loaded.stdout == """
        Edition b2da7523de09dae4: 2 files, 20 B

        DRIVE  STATE  COPIED  BYTES  KEPT  REMOVED  NOTE
        crew1  READY       0    0 B     2        0
        crew2  READY       1   10 B     1        1

        Ready to hand out: 2 of 2

        """

    expect files_in(each("crew1", "crew2")) == ["east.pdf=feeder 11\n", "north/f12.pdf=feeder 12\n"]
  })
}

test "a load that's cut off leaves no mark on a subfolder that has lost a map" {
  scenarios.run(main.main, autostart: false, () => {
    write_files([("maps/index", "new"), ("d/maps/1", "old"), ("d/maps/2", "old")])
    write_file("d/maps/.fanout-ready", "edition of last year\n")
    main_host().edit_disk(disk => disk.failing_changes = [each(0..8)])
    _ = run_command("maps d --delete")
    expect read_file("d/maps/.fanout-ready") is none or files_in("d/maps") == ["1=old", "2=old"]
  })
}
