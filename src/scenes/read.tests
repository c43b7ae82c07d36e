// Running a command with the current version pinned, while other commands go on.
import exec
import file_details
import io
import system
import tasks
import server/scenarios { CommandResult, main_host, run_command, start_command, write_file }
import ../main { with_tool }
import ./helpers {
  at_each_step, check_store, make_link, names_in, publish_contents, publish_hourly, publish_source,
  refusal, replace_and_prune, start_and_wait,
}

test "read passes on its command's arguments and exit code" with scenarios {
  with_tool(() => {
    _ = publish_source()
    Exec.register("check", exec.Script { code: 7 })
    expect run_command("read store check --help -- 'a b'") == CommandResult { exit_code: 7 }
    expect Exec.calls.last() == ["check", "--help", "--", "a b"]
  })
}

test "read has exit codes of its own when the command can't start" with scenarios {
  with_tool(() => {
    expect run_command("read source report") == refusal("nothing has been published in source", 125)
    name = publish_source()
    expect run_command("read store").exit_code == 2

    Exec.only_scripts = true
    Exec.register("/proc/self/exe", exec.Script { steps: [:read_to_end] })  // the pin's keeper
    Exec.register("notes", exec.Script { runnable: false })
    expect run_command("read store typo") == refusal("can't run typo: no such file or folder", 127)
    expect run_command("read store notes") == refusal("can't run notes: it isn't a program", 126)

    main_host().run_function(() => io.remove_tree("store/versions/{name}"))
    expect run_command("read store report")
      == refusal("\"store/versions/{name}\": no such file or folder", 125)
  })
}

test "a command doesn't start unless its pin has a keeper" with scenarios {
  with_tool(() => {
    _ = publish_source()
    Exec.register("/proc/self/exe", exec.Script { runnable: false })
    expect run_command("read store report")
      == refusal("can't start the pin's keeper: it isn't a program", 125)
  })
}

test "a reader needs no right to write in the store" with scenarios {
  with_tool(() => {
    name = publish_contents("a")
    main_host().run_function(() => {
      file_details.chmod("store/.pinprune", 0)
      for folder in ["store/versions/{name}", "store/versions", "store"] {
        file_details.chmod(system.any_path(folder), 0o555)
      }
    })

    expect run_command("read store report") == CommandResult { stdout: "a a\n" }
  })
}

test "a reader finds its store's real path by name, if the open folder can't give it"
    with scenarios {
  with_tool(() => {
    _ = publish_contents("a")
    FileInfo.real_path_of.answer_next(:failed(:unsupported))
    expect run_command("read store report --quick") == CommandResult { stdout: "a a\n" }
  })
}

test "a reader doesn't start its command until it has won the lock" with scenarios {
  with_tool(() => {
    name = publish_contents("a")
    reader = main_host().run_function(() => {
      _lock = io.lock("store/versions/{name}/")
      started = start_command("read store report --quick")
      _ = tasks.sleep(10s)
      expect started.stdout() == ""
      started
    })

    expect reader.wait_for_exit(2s) == 0 and reader.stdout() == "a a\n"
  })
}

test "a reader keeps its version when a newer one is published" with scenarios {
  with_tool(() => {
    _ = publish_contents("old")
    early = start_command("read store report")
    _ = tasks.sleep(1m)
    _ = publish_contents("new")
    late = start_command("read store -- report")
    expect early.wait_for_exit(2h) == 0 and early.stdout() == "old old\n"
    expect late.wait_for_exit(2h) == 0 and late.stdout() == "new new\n"
  })
}

test "a reader gets a whole version, at whichever step its own is replaced and pruned"
    with scenarios {
  with_tool(() => {
    _ = publish_contents("old")
    (reader, pruned) =
      at_each_step(40, () => start_and_wait("read store report", 10m), _ => replace_and_prune())

    if pruned is some(result) { expect result.exit_code == 0 }

    // Whichever version it got has to outlast another round.
    _ = publish_contents("newest")
    expect run_command("prune store --max-age 0s").exit_code == 0
    expect reader.wait_for_exit(2h) == 0 and reader.stdout() is "old old\n" | "new new\n"
  })
}

test "a reader's version is pinned in the store that it reads, if a link to that is repointed"
    with scenarios {
  with_tool(() => {
    // The second store begins as a copy of the first, so their versions have the same name.
    name = publish_contents("old")
    write_file("copy/versions/{name}/rates", "old")
    write_file("copy/versions/{name}/maps/north", "old")
    main_host().run_function(() => io.make_folders("copy/.pinprune"))
    make_link("copy", "current", "versions/{name}")
    make_link(".", "live", "store")
    make_link(".", "next", "copy")

    (reader, _) = at_each_step(
      40,
      () => start_and_wait("read live report", 10m),
      _ => main_host().run_function(() => io.rename("next", "live")),
    )

    for store in ["store", "copy"] {
      expect run_command("publish {store} source").exit_code == 0
      expect run_command("prune {store} --max-age 0s").exit_code == 0
    }

    expect reader.wait_for_exit(2h) == 0 and reader.stdout() == "old old\n"
  })
}

test "a reader that starts at any step of a prune gets the current version at once" with scenarios {
  with_tool(() => {
    _ = publish_hourly(["a", "b", "c"])
    (pruned, reader) = at_each_step(
      250,
      () => run_command("prune store --max-age 0s"),
      _ => start_command("read store report --quick").wait_for_exit(2s),
    )

    if reader is some(exit_code) { expect exit_code == 0 }
    expect pruned.exit_code == 0 and names_in("store/versions").size == 1
  })
}

test "a reader that's late for its version keeps it or moves on, at any step of its removal"
    with scenarios {
  with_tool(() => {
    names = publish_hourly(["old", "new"])
    (pruned, reader) = at_each_step(
      180,
      () => run_command("prune store --max-age 0s"),
      step => {
        // It's as if the reader had followed `current` before the last publish, and then stalled.
        FileInfo.read_link_in.answer_next(:ok("versions/{names[0]}".bytes))
        (start_and_wait("read store report", 10s), step)
      },
    )

    expect pruned.exit_code == 0
    (late, started_at) = reader else return

    is_kept = names_in("store/versions").has(names[0])
    if started_at == 1 { expect is_kept }  // So the reader did try the old version.
    expect late.wait_for_exit(2h) == 0
    expect late.stdout() == if is_kept { "old old\n" } else { "new new\n" }
  })
}

test "readers, publishers and pruners can all run at once" with scenarios {
  with_tool(() => {
    _ = publish_contents("a")
    for path in ["b/rates", "b/maps/north", "c/rates", "c/maps/north"] {
      write_file(path, path[..1])
    }

    jobs: List<List<Str>> = [
      ["publish store b", "prune store --max-age 0s"],
      ["publish store c", "prune store --max-age 0s"],
      ["read store report"],
      ["read store report"],
    ]

    results = simulate(only: [], () => {
      tasks.map(jobs, commands => commands.map(command => run_command(command)))
    })

    expect results.all(job => job.all(result => result.exit_code == 0))
    expect results[2..].all(job => job[0].stdout is "a a\n" | "b b\n" | "c c\n")
    expect check_store() is "b b\n" | "c c\n"
    expect names_in("store/versions").last()?.starts_with("000003-") == true
  })
}
