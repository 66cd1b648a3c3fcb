// The whole program, with files that have more than one name.
import server/scenarios { main_host, run_command, wait, write_file }
import ./machine { FakeCache, contents, files_in, link, make_folders, metadata, on_machine, row_of }
import ./page_cache { PageCache }

with scenarios, PageCache = FakeCache {}

test "a linked copy of the source is set aside, and the other drives are loaded" {
  on_machine(() => {
    write_file("maps/m7-new", "feeder 7")
    link("maps/m7-new", "archive/m7")
    make_folders(["crew1", "crew2"])
    wait(1s)

    result = run_command("maps archive crew1 crew2{each(" --delete", "")}")
    expect row_of(result.stdout, "archive")
      == "archive SET ASIDE 0 0 B 0 0 it shares m7 with the source (a hard link)"
    expect result.exit_code == 1 and result.stdout.ends_with("Ready to hand out: 2 of 3\n")
    expect contents("archive/m7") == "feeder 7"
  })
}

test "a link is reported in place of retired maps or a lack of room" {
  on_machine(() => {
    write_file("maps/index", "new")
    write_file("maps/zone", "feeder 12")
    write_file("b/a-retired", "")
    link("maps/index", "b/north/12")
    main_host().edit_disk(disk => disk.free_bytes = 0)
    expect row_of(run_command("maps b{each(" --delete", "")}").stdout, "b")
      == "b SET ASIDE 0 0 B 0 0 it shares north/12 with the source (a hard link)"
  })
}

test "a link under an ignored name only counts if the run would have to remove it from a map" {
  on_machine(() => {
    (from, at, is_refused) = each(
      (".fanout-ready", ".fanout-ready", false),
      ("lost+found/1", "index", false),
      ("index", "lost+found/1", false),
      ("index", ".fanout-ready", true),
      ("index", ".fanout-part", true),
    )

    for name in ["index", from] { write_file("maps/{name}", "new") }
    link("maps/{from}", "b/{at}")
    links = metadata("maps/index")?.links
    row = row_of(run_command("maps b").stdout, "b")
    expect row.contains(if is_refused { "it shares {at} with the source" } else { "READY" })
    expect metadata("maps/index")?.links == links
  })
}

table Name | path: Str       | is_ignored: Bool {
  index    | "index"         | false
  deep     | "north/12"      | false
  deeper   | "south/7/old"   | false
  mark     | ".fanout-ready" | true
  part     | ".fanout-part"  | true
  lost     | "lost+found/1"  | true
}

type Top = maps | a | b
type Link { from: (Top, Name), at: (Top, Name) }
type Links = List<Link> where it.size <= 8

fn Top.path(self, name: Name) -> Text { "{@name}/{name.path}" }

fn Top.names(self) -> List<Name> {
  Name.all.filter(name => not name.is_ignored and metadata(@path(name)) is not none)
}

// The drive's names for the source's maps. No run has a reason to touch lost+found.
fn Top.shared_names(self) -> List<Name> {
  Name.all.filter(name => {
    found = metadata(@path(name)) else return false
    name is not :lost
      and Top.maps.names().any(map => metadata(Top.maps.path(map))?.inode == found.inode)
  })
}

// A file is changed even if it only gains or loses a name.
fn Top.state(self) -> List<Text> {
  @names().filter_map(name => {
    found = try metadata(@path(name))
    "{name.path} {found.inode} {found.links} {try contents(@path(name))}"
  })
}

fn Top.texts(self) -> List<(Name, Text?)> { @names().map(name => (name, contents(@path(name)))) }

test "however files are linked, the source is left alone, and a drive that shares it is refused" (
  links: Links,
  may_delete: Bool,
) {
  on_machine(() => {
    write_file("maps/index", "feeder 12")
    make_folders(["a", "b"])
    for Link { from, at } in links {
      (target, name) = (from.0.path(from.1), at.0.path(at.1))
      if metadata(target) is none { write_file(target, "feeder {target.size}") }
      if metadata(name) is none { link(target, name) }
    }

    source = Top.maps.state()
    before = [Top.a, Top.b].map(drive => (drive, drive.shared_names(), drive.texts()))
    table_text = run_command("maps a b{if may_delete { " --delete" } else { "" }}").stdout
    expect Top.maps.state() == source

    for (drive, shared, texts) in before {
      row = row_of(table_text, drive.name)
      if not shared.is_empty() {
        expect shared.any(
          name => row.ends_with("it shares {name.path} with the source (a hard link)")
        )
        expect row.contains("SET ASIDE") and drive.texts() == texts
        expect (metadata(drive.path(:mark)) is not none) == shared.has(:mark)
      } else if may_delete or texts.all(((name, _)) => Top.maps.names().has(name)) {
        expect row.contains("READY") and drive.texts() == Top.maps.texts()
      } else {
        expect row.contains("the source doesn't have") and drive.texts() == texts
      }
    }
  })
}

test "an archive with equal contents, but no links, is loaded like any other drive" {
  on_machine(() => {
    for path in ["maps/m7-new", "archive/m7"] { write_file(path, "feeder 7\n") }
    for path in ["maps/m8", "archive/m8"] { write_file(path, "feeder 8\n") }
    write_file("crew1/m8", "feeder 0\n")
    before = files_in("archive")

    refused = run_command("maps archive crew1")
    expect refused.exit_code == 1 and files_in("archive") == before
    expect refused.stdout.starts_with("Edition 14bbd0fb598423ff: 2 files, 18 B\n")
    expect row_of(refused.stdout, "archive")
      == "archive SET ASIDE 0 0 B 0 0 the source doesn't have m7 (--delete removes it)"
    expect row_of(refused.stdout, "crew1") == "crew1 READY 2 18 B 0 0"

    loaded = run_command("maps archive crew1 --delete")
    expect loaded.exit_code == 0 and files_in(each("archive", "crew1")) == files_in("maps")
    expect row_of(loaded.stdout, "archive") == "archive READY 1 9 B 1 1"
    expect row_of(loaded.stdout, "crew1") == "crew1 READY 0 0 B 2 0"
  })
}
