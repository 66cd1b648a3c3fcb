// The whole program, with subfolders that were once loaded as drives of their own.
import server/scenarios { main_host, read_file, run_command, write_file }
import ./machine { FakeCache, files_in, is_marked, on_machine, write_files }
import ./page_cache { PageCache }

with scenarios, PageCache = FakeCache {}

test "a mark in a subfolder isn't copied, and only --delete removes one" {
  on_machine(() => {
    write_files([
      ("maps/east.pdf", "feeder 11\n"),
      ("maps/north/f12.pdf", "feeder 12\n"),
      ("maps/north/.fanout-ready", "edition 330d1ea3b39bcfc3\n"),
      ("crew1/east.pdf", "feeder 10\n"),
      ("crew2/north/f12.pdf", "feeder 12\n"),
      ("crew2/north/.fanout-ready", "edition 330d1ea3b39bcfc3\n"),
    ])

    refused = run_command("maps crew1 crew2")
    expect refused.exit_code == 1 and refused.stdout == """
        Edition b2da7523de09dae4: 2 files, 20 B

        DRIVE  STATE      COPIED  BYTES  KEPT  REMOVED  NOTE
        crew1  READY           2   20 B     0        0
        crew2  SET ASIDE       0    0 B     0        0  the source doesn't have north/.fanout-ready (--delete removes it)

        Ready to hand out: 1 of 2

        """

    dry = run_command("maps crew1 crew2 --delete --dry-run")
    expect dry.exit_code == 0 and dry.stdout == """
        Edition b2da7523de09dae4: 2 files, 20 B

        crew2: remove north/.fanout-ready

        DRIVE  STATE       COPIED  BYTES  KEPT  REMOVED  NOTE
        crew1  WOULD LOAD       0    0 B     2        0
        crew2  WOULD LOAD       1   10 B     1        1

        Would load: 2 of 2. Nothing was changed.

        """

    loaded = run_command("maps crew1 crew2 --delete")
    expect loaded.exit_code == 0 and loaded.stdout == """
        Edition b2da7523de09dae4: 2 files, 20 B

        DRIVE  STATE  COPIED  BYTES  KEPT  REMOVED  NOTE
        crew1  READY       0    0 B     2        0
        crew2  READY       1   10 B     1        1

        Ready to hand out: 2 of 2

        """

    expect files_in(each("crew1", "crew2")) == ["east.pdf=feeder 11\n", "north/f12.pdf=feeder 12\n"]
  })
}

test "a protected mark stays in its subfolder, though the maps beside it change" {
  on_machine(() => {
    write_files([
      ("maps/north/f12.pdf", "feeder 12\n"),
      ("crew1/north/f12.pdf", "feeder 10\n"),
      ("crew1/north/f9.pdf", "retired\n"),
      ("crew1/north/.fanout-ready", "edition 0000000000000000\n"),
    ])

    result = run_command("maps crew1 --delete --protect '.*'")
    expect result.exit_code == 0 and result.stdout == """
        Edition 0dc1eb1ba24c81e5: 1 file, 10 B

        DRIVE  STATE  COPIED  BYTES  KEPT  REMOVED  NOTE
        crew1  READY       1   10 B     0        1  1 protected

        Ready to hand out: 1 of 1

        """

    expect read_file("crew1/north/.fanout-ready") == "edition 0000000000000000\n"
  })
}

test "a source that has nothing but marks is refused" {
  on_machine(() => {
    write_files([
      ("maps/.fanout-ready", "edition 0000000000000000\n"),
      ("maps/north/.fanout-ready", "edition 0000000000000000\n"),
      ("crew1/f9.pdf", "retired\n"),
    ])

    result = run_command("maps crew1 --delete")
    expect result.exit_code == 2 and result.stdout == ""
    expect result.stderr.contains("it has no files") and files_in("crew1") == ["f9.pdf=retired\n"]
  })
}

test "a load that's cut off leaves no mark on a subfolder that has lost a map" {
  on_machine(() => {
    write_files([("maps/index", "new"), ("d/maps/1", "old"), ("d/maps/2", "old")])
    write_file("d/maps/.fanout-ready", "edition of last year\n")
    main_host().edit_disk(disk => disk.failing_changes = [each(0..8)])
    _ = run_command("maps d --delete")
    expect not is_marked("d/maps") or files_in("d/maps") == ["1=old", "2=old"]
  })
}

// Each folder is inside the one before. One of its maps sorts before the mark, and one after.
const folders: List<Text> = ["north", "north/east", "north/east/7"]

type Contents = nothing | usual | other | longer
type Folder { is_marked: Bool, first: Contents, last: Contents }
type Tree = List<Folder> where it.size <= 3
type Changes = Int where 0 <= it <= 30

fn plant(top: Str, tree: Tree) {
  write_file("{top}/index", top)
  for depth, folder in tree {
    path = "{top}/{folders[depth]}"
    if folder.is_marked { write_file("{path}/.fanout-ready", "edition of {path}\n") }
    for (name, contents) in [("#1", folder.first), ("zone", folder.last)] {
      if contents is not :nothing { write_file("{path}/{name}", contents.name) }
    }
  }
}

// What each of the drive's marked subfolders holds.
fn marked_folders() -> List<(Text, List<Text>)> {
  folders.filter_map(folder => (try read_file("d/{folder}/.fanout-ready"), files_in("d/{folder}")))
}

test "wherever the power is cut, a subfolder only has a mark if nothing in it has changed" (
  source: Tree,
  held: Tree,
  may_delete: Bool,
  cut_after: Changes,
  seed: u8,
) {
  on_machine(() => {
    plant("maps", source)
    plant("d", held)
    before = marked_folders()
    main_host().edit_disk(disk => disk.power_loss_after = cut_after)
    _ = run_command(if may_delete { "maps d --delete" } else { "maps d" })
    main_host().edit_disk(disk => disk.restart(seed))
    expect marked_folders().all(folder => before.has(folder))
    expect may_delete or marked_folders() == before

    expect run_command("maps d --delete").exit_code == 0 and marked_folders().is_empty()
    expect files_in("d") == files_in("maps").filter(file => not file.contains(".fanout-ready"))
  })
}

test "whatever fails, a subfolder only has a mark if nothing in it has changed" {
  set_time_limit(300s)
  on_machine(() => {
    plant("maps", [Folder { is_marked: true, first: :other, last: :nothing }])
    plant("d", List.filled(2, Folder { is_marked: true, first: :usual, last: :usual }))
    before = marked_folders()
    _ = simulate(() => run_command("maps d --delete"))
    scenarios.power_loss()
    expect marked_folders().all(folder => before.has(folder))
  })
}
