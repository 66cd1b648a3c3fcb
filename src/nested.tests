// The whole program, with drives that are inside each other or named twice.
import server/scenarios { read_file, run_command }
import ./machine { FakeCache, write_files }
import ./main
import ./page_cache { PageCache }

with scenarios, PageCache = FakeCache {}

test "a drive that holds another is set aside untouched, in either order" {
  scenarios.run(main.main, autostart: false, () => {
    write_files([
      ("maps/north", "feeder 12\n"),
      ("d/maps/north", "feeder 10\n"),
      ("d/photos/pole.jpg", "pole 17\n"),
    ])

    dry = run_command("maps d/maps d --delete --dry-run")
    expect dry.exit_code == 1 and dry.stdout == """
        Edition 9ba7f2c3297062a0: 1 file, 10 B

        DRIVE   STATE       COPIED  BYTES  KEPT  REMOVED  NOTE
        d/maps  WOULD LOAD       1   10 B     0        0
        d       SET ASIDE        0    0 B     0        0  it overlaps d/maps

        Would load: 1 of 2. Nothing was changed.

        """

    loaded = run_command("maps d d/maps --delete")
    expect loaded.exit_code == 1 and loaded.stdout == """
        Edition 9ba7f2c3297062a0: 1 file, 10 B

        DRIVE   STATE      COPIED  BYTES  KEPT  REMOVED  NOTE
        d       SET ASIDE       0    0 B     0        0  it overlaps d/maps
        d/maps  READY           1   10 B     0        0

        Ready to hand out: 1 of 2

        """

    expect read_file("d/photos/pole.jpg") == "pole 17\n"
    alone = run_command("maps d --delete --dry-run")
    expect alone.exit_code == 0 and alone.stdout == """
        Edition 9ba7f2c3297062a0: 1 file, 10 B

        d: remove maps
        d: remove maps/.fanout-ready
        d: remove maps/north
        d: remove photos
        d: remove photos/pole.jpg

        DRIVE  STATE       COPIED  BYTES  KEPT  REMOVED  NOTE
        d      WOULD LOAD       1   10 B     0        5

        Would load: 1 of 1. Nothing was changed.

        """
  })
}

test "of two names for one folder, the later is set aside" {
  scenarios.run(main.main, autostart: false, () => {
    write_files([
      ("maps/north", "feeder 12\n"),
      ("crew1/north", "feeder 10\n"),
      ("crew2/north", "feeder 12\n"),
    ])

    result = run_command("maps ./crew1 crew2 crew1")
    expect result.exit_code == 1 and result.stdout == """
        Edition 9ba7f2c3297062a0: 1 file, 10 B

        DRIVE    STATE      COPIED  BYTES  KEPT  REMOVED  NOTE
        ./crew1  READY           1   10 B     0        0
        crew2    READY           0    0 B     1        0
        crew1    SET ASIDE       0    0 B     0        0  it overlaps ./crew1

        Ready to hand out: 2 of 3

        """
  })
}
