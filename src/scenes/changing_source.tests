// A source that changes while it's being published.
import file_details
import io
import system
import server/scenarios { main_host, run_command, write_file }
import ../main { with_tool }
import ./helpers {
  at_each_step, check_store, files_in, make_link, publish_contents, publish_hourly, publish_source,
  refusal, roll_back_to, write_source,
}

// Overwrites a file with as many bytes as it had, and puts its time back, as `cp -p` may.
fn overwrite_keeping_time(path: Path, contents: Str) {
  before = file_details.metadata(path, false) else panic("the file is there")
  file_details.chmod(path, before.mode | 0o200)
  io.open_to_write(path).write_at(0, contents)
  file_details.chmod(path, before.mode)
  file_details.set_times(path, before.modified, before.accessed)
}

type Edit = overwrite | replace | recreate | make_private | remove | add_beside

fn Edit.apply(self, path: Path) {
  match self {
    :overwrite => io.open_to_write(path).write_at(0, "new")
    :replace => io.save(path, "new")
    :recreate => {
      io.remove(path)
      io.save_new(path, "new")
    }
    :make_private => file_details.chmod(path, 0o600)
    :remove => io.remove(path)
    :add_beside => io.save("{path}.more", "new")
  }
}

// Edits both files of the source, and then puts back every time that a program can set.
fn edit_source_unseen(change: Edit) {
  paths: List<Path> = ["source/rates", "source/maps/north", "source/maps", "source"]
  times = paths.map(path => io.stat(path)?.modified else panic("the source is whole"))
  for path in paths[..2] { change.apply(path) }
  for at, path in paths {
    if io.exists(path) { file_details.set_times(path, times[at], times[at]) }
  }
}

test "a source that's emptied at any step of a publish never gives an empty version"
    with scenarios {
  with_tool(() => {
    _ = publish_contents("old")
    _ = at_each_step(
      250,
      () => run_command("publish store source"),
      _ => main_host().run_function(() => {
        io.rename("source", "aside")
        io.make_folders("source/maps")
      }),
    )

    expect check_store() == "old old\n"
  })
}

test "a source that's rewritten during a publish never gives a mixed version" with scenarios {
  with_tool(() => {
    _ = publish_source()
    (result, _) =
      at_each_step(250, () => run_command("publish store source"), _ => write_source("rewritten"))

    if result.exit_code != 0 {
      expect result == refusal(`"source" changed while it was being copied`)
    }

    main_host().run_function(() => {
      contents = (io.read_text("store/current/rates"), io.read_text("store/current/maps/north"))
      expect contents is ("1", "hills") | ("rewritten", "rewritten")
    })
  })
}

test "a source that's rewritten with the same sizes and times never gives a mixed version"
    with scenarios {
  with_tool(() => {
    _ = publish_contents("old")

    // Only a file that's both read-only and linked twice could be a version's.
    (mode, is_linked) = each((0o644, false), (0o644, true), (0o444, false))
    main_host().run_function(() => {
      for at, name in ["rates", "maps/north"] {
        path = system.any_path("source/{name}")
        file_details.chmod(path, mode)
        if is_linked { file_details.make_hard_link(path, "backup{at}") }
      }
    })

    _ = at_each_step(
      250,
      () => run_command("publish store source"),
      _ => main_host().run_function(() => {
        overwrite_keeping_time("source/rates", "new")
        overwrite_keeping_time("source/maps/north", "new")
      }),
    )

    expect check_store() is "old old\n" | "new new\n"
  })
}

test "however a source is edited during a publish, a version has its files from one moment"
    with scenarios {
  with_tool(() => {
    write_file("source/untouched", "")  // So that no edit leaves the source empty.
    _ = publish_contents("old")
    before = files_in("source")
    change = each(Edit.all)
    (result, edited_at) = at_each_step(
      250,
      () => run_command("publish store source"),
      step => {
        main_host().run_function(() => edit_source_unseen(change))
        step
      },
    )

    if edited_at is none | some(1) { expect result.exit_code == 0 }
    published = files_in("store/current")
    expect published == before or (result.exit_code == 0 and published == files_in("source"))
  })
}

test "a source that's moved aside and emptied during a publish never gives part of a version"
    with scenarios {
  with_tool(() => {
    _ = publish_contents("old")
    _ = at_each_step(
      250,
      () => run_command("publish store source"),
      _ => {
        main_host().run_function(() => {
          io.rename("source", "aside")
          io.remove("aside/rates")
        })

        write_source("new")
      },
    )

    expect check_store() is "old old\n" | "new new\n"
  })
}

test "a version can be published to another store while its own gains or loses one" with scenarios {
  with_tool(() => {
    is_pruned = each(false, true)
    names = publish_hourly(if is_pruned { ["a", "a"] } else { ["a"] })
    (result, _) = at_each_step(
      250,
      () => run_command("publish mirror store/versions/{names[names.size - 1]}"),
      _ => run_command(if is_pruned { "prune store --max-age 0s" } else { "publish store source" }),
    )

    expect result.exit_code == 0 and files_in("mirror/current") == files_in("source")
  })
}

test "a version can be published to another store during a rollback to it" with scenarios {
  with_tool(() => {
    make_link("source", "link", "rates")
    name = publish_source()
    (result, _) = at_each_step(
      250,
      () => run_command("publish mirror store/versions/{name}"),
      _ => roll_back_to("1"),
    )

    expect result.exit_code == 0
  })
}
