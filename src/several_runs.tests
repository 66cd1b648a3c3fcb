// The whole program, run several times at once, where one run's drive is near another's drive or
// its source.
import tasks
import server/scenarios { main_host, read_file, run_command, start_command, wait, write_file }
import ./machine {
  FakeCache, disk_state, files_in, is_marked, make_folders, on_machine, row_of, with_drives,
}
import ./page_cache { PageCache }

with scenarios, PageCache = FakeCache {}

test "a second run leaves a drive to the run that has it" with PageCache = FakeCache { slow: "b" } {
  with_drives(() => {
    first = start_command("maps b")
    wait(1s)
    second = run_command("maps a b")
    expect row_of(second.stdout, "b") == "b SET ASIDE 0 0 B 0 0 another run is loading it"
    expect row_of(second.stdout, "a").starts_with("a READY")
    expect first.wait_for_exit(5m) == 0
  })
}

test "a second run leaves alone a folder that's inside or around the first run's drive"
    with PageCache = FakeCache { slow: each("b", "b/north") } {
  with_drives(() => {
    busy = PageCache.slow
    wanted = if busy == "b" { "b/north" } else { "b" }
    first = start_command("maps {busy} --delete")
    wait(1s)
    before = files_in("b")
    second = run_command("maps {wanted} --delete")
    expect row_of(second.stdout, wanted) == "{wanted} SET ASIDE 0 0 B 0 0 another run is loading it"
    expect files_in("b") == before
    expect first.wait_for_exit(5m) == 0
  })
}

table Folder  | path: Str {
  top         | "b"
  inside      | "b/x"
  deep_inside | "b/x/y"
  beside      | "a"
}

type Job { folder: Folder, may_delete: Bool, after: Wait }
type Wait = Int where 0 <= it <= 45
type Jobs = List<Job> where 2 <= it.size <= 3

// Each run has an edition of its own, with the folders that the others need.
test "wherever and whenever several runs load, each mark is true" (jobs: Jobs, slow: Folder)
    with PageCache = FakeCache { slow: slow.path } {
  on_machine(() => {
    make_folders(["a", "b/x/y"])
    var runs = List<scenarios.HostProcess>()
    for i, job in jobs {
      for name in ["index", "y/index", "x/y/index"] { write_file("maps{i}/{name}", "edition {i}") }
      wait(1s * job.after)
      options = if job.may_delete { " --delete" } else { "" }
      runs.push(start_command("maps{i} {job.folder.path}{options}"))
    }

    expect runs.count(run => run.wait_for_exit(5m) == 0) >= 1
    for folder in Folder.all {
      mark = read_file("{folder.path}/.fanout-ready") else continue
      id = mark.trim().trim_prefix("edition ")
      owner = runs.find_where(run => run.stdout().starts_with("Edition {id}"))
      expect owner is some(i) and files_in(folder.path) == files_in("maps{i}")
    }
  })
}

test "a source that another run has half loaded is refused"
    with PageCache = FakeCache { slow: "stage" } {
  on_machine(() => {
    for name in "1 2 3 4".words() {
      write_file("new/{name}", "new")
      write_file("stage/{name}", "old")
    }

    make_folders(["crew"])
    first = start_command("new stage")
    wait(25s)
    expect files_in("stage") == ["1=new", "2=new", "3=old", "4=old"]

    before = disk_state()
    second = run_command("stage crew{each("", " --dry-run")}")
    expect second.exit_code == 2 and second.stdout == "" and disk_state() == before
    expect second.stderr == "fanout: can't use the source: another run is loading it\n"
    expect first.wait_for_exit(5m) == 0
  })
}

table Place   | path: Str {
  top         | "stage"
  inside      | "stage/x"
  deep_inside | "stage/x/y"
  beside      | "stage/z"
}

fn Place.holds(self, other: Place) -> Bool { "{other.path}/".starts_with("{@path}/") }

// Each place has two old maps, and `new` has what `loaded` is to become.
fn with_stage(loaded: Place, scene: fn()) {
  on_machine(() => {
    for place in Place.all {
      for name in ["1", "2"] {
        path = "{place.path}/{name}"
        write_file(path, "old")
        if path.strip_prefix("{loaded.path}/") is some(below) { write_file("new/{below}", "new") }
      }
    }

    make_folders(["crew"])
    scene()
  })
}

type Seconds = Int where 1 <= it <= 35

test "a source is refused just if another run is loading it, or a folder inside or above it" (
  loaded: Place,
  source: Place,
  after: Seconds,
) with PageCache = FakeCache { slow: loaded.path } {
  with_stage(loaded, () => {
    first = start_command("new {loaded.path}")
    wait(1s * after)
    second = run_command("{source.path} crew")
    if loaded.holds(source) or source.holds(loaded) {
      expect second.exit_code == 2 and second.stderr.contains("another run is loading it")
      expect files_in("crew").is_empty()
    } else {
      expect second.exit_code == 0
    }

    expect first.wait_for_exit(5m) == 0
  })
}

type Maps = Int where 0 <= it <= 3
type Millis = Int where 0 <= it <= 100

test "however two runs are timed, a ready drive has its source from before the other or after" (
  loaded: Place,
  source: Place,
  reader_waits: Millis,
  loader_waits: Millis,
  maps_loaded: Maps,
) with PageCache = FakeCache { slow: loaded.path } {
  with_stage(loaded, () => {
    before = files_in(source.path)
    starts = [
      (1ms * loader_waits, "new {loaded.path}"),
      (1ms * reader_waits + 12s * maps_loaded, "{source.path} crew"),
    ]

    runs = tasks.map(starts, ((delay, command)) => {
      wait(delay)
      start_command(command)
    })

    for run in runs { _ = run.wait_for_exit(5m) }
    if is_marked("crew") {
      expect files_in("crew") == before
        or files_in("crew") == files_in(source.path).filter(file => not file.contains(".fanout"))
    }
  })
}

test "the other run is the reason given, even if it has left the source with no files"
    with PageCache = FakeCache { slow: "stage/x" } {
  on_machine(() => {
    write_file("new/1", "new")
    make_folders(["stage/x", "crew"])
    first = start_command("new stage/x")
    wait(1s)
    main_host().edit_disk(disk => _ = disk.files.swap_remove("stage/x/1"))
    expect run_command("stage crew").stderr.contains("another run is loading it")
    _ = first.wait_for_exit(5m)
  })
}

test "runs may share a source, even one that's ready or inside a ready drive"
    with PageCache = FakeCache { slow: "crew" } {
  with_stage(:top, () => {
    expect run_command("new stage").exit_code == 0
    make_folders(["other"])
    first = start_command("{each("stage", "stage/x")} crew")
    wait(1s)
    expect run_command("{each("stage", "stage/x")} other").exit_code == 0
    expect first.wait_for_exit(5m) == 0
  })
}

test "a source may be on a disk that has no locks" {
  with_stage(:top, () => {
    main_host().edit_disk(disk => disk.has_flock = false)
    expect run_command("stage gone").exit_code == 1
  })
}
