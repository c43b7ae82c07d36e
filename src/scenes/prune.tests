// What a prune removes, keeps and reports.
import io
import tasks
import server/scenarios {
  CommandResult, main_host, read_file, run_command, start_command, write_file,
}
import ../main { with_tool }
import ./helpers {
  Impostor, at_each_step, check_store, make_link, names_in, publish_contents, publish_hourly,
  publish_source, start_and_wait, write_source,
}

// On the simulated disk a folder takes 4096 bytes and a small file 512, so a version takes 9216.
test "a prune removes what's too old, and names what went and what stayed" with scenarios {
  with_tool(() => {
    names = publish_hourly(["a", "b", "c"])
    expect run_command("prune store --max-age 90m") == CommandResult {
      stdout: """
        removed {names[0]}: too old, freeing 9216 bytes (9.0 KiB)
        kept {names[1]}: within the limits
        kept {names[2]}: current
        freed 9216 bytes (9.0 KiB), and the kept versions take up 18432 bytes (18.0 KiB)

        """,
    }

    expect names_in("store/versions") == names[1..] and names_in("store/.pinprune").is_empty()
  })
}

test "the oldest go until the rest fit, where a shared file counts once" with scenarios {
  with_tool(() => {
    names = publish_hourly(["a", "a", "a"])
    expect run_command("prune store --max-size 25K").exit_code == 0
    expect names_in("store/versions") == names
    expect run_command("prune store --max-size 25599").stdout.lines()[0]
      == "removed {names[0]}: over the size limit, freeing 8192 bytes (8.0 KiB)"
    expect names_in("store/versions") == names[1..]
  })
}

test "a symbolic link counts for its own space, and not for what it leads to" with scenarios {
  with_tool(() => {
    long_name = "n".repeat(200)
    write_file("source/{long_name}", "x".repeat(2048))
    make_link("source", "link", long_name)
    _ = publish_hourly(["a", "b"])

    // Each version has 512 bytes more for its own link, and they share the file that it leads to.
    expect run_command("prune store --max-age 0s").stdout.lines()[2]
      == "freed 9728 bytes (9.5 KiB), and the kept versions take up 11776 bytes (11.5 KiB)"
  })
}

test "a limit that makes no sense is refused" with scenarios {
  with_tool(() => {
    limit = each("--max-age=-1h", "--max-age 7", "--max-size=-1", "--max-size big")
    expect run_command("prune store {limit}").exit_code == 2
  })
}

test "a pinned version stays until its reader ends, and the current one always" with scenarios {
  with_tool(() => {
    first = publish_contents("a")
    reader = start_command("read store report")
    _ = tasks.sleep(1m)
    (second, third) = (publish_contents("b"), publish_contents("c"))

    result = run_command("prune store --max-size 0")
    expect result.exit_code == 3
    expect result.stderr == "pinprune: the versions that are in use are over the size limit\n"
    expect result.stdout.lines()[..4] == [
      "removed {second}: over the size limit, freeing 9216 bytes (9.0 KiB)",
      "kept {first}: pinned",
      "  pinned by a process that can't be seen from here",  // No locks are listed here.
      "kept {third}: current",
    ]

    expect reader.wait_for_exit(2h) == 0 and reader.stdout() == "a a\n"
    expect run_command("prune store --max-age 0s").exit_code == 0
    expect names_in("store/versions") == [third]
  })
}

test "a pinned version is reported as pinned, even if it's within the limits" with scenarios {
  with_tool(() => {
    first = publish_contents("a")
    _ = start_command("read store report")
    _ = tasks.sleep(1m)
    _ = publish_contents("b")
    expect run_command("prune store").stdout.lines()[0] == "kept {first}: pinned"
  })
}

test "a version that stayed for its pin is reported as pinned, even if that has ended since"
    with scenarios {
  with_tool(() => {
    names = publish_hourly(["a", "b"])
    FileControl.flock.answer_next(:done)  // for the prune's turn
    FileControl.flock.answer_next(:failed(:busy))
    expect run_command("prune store --max-age 0s").stdout.lines()[0] == "kept {names[0]}: pinned"
  })
}

test "versions are listed by number, even once that has more digits" with scenarios {
  with_tool(() => {
    write_file("store/.pinprune/draft/rates", "")
    write_file("store/versions/999999-20200101T000000Z/rates", "")
    name = publish_source()
    expect name.starts_with("1000000-")
    expect run_command("prune store").stdout.lines()[..2]
      == ["kept 999999-20200101T000000Z: within the limits", "kept {name}: current"]
  })
}

test "a prune clears what an interrupted run left, and nothing else" with scenarios {
  with_tool(() => {
    name = publish_source()
    for path in [".pinprune/draft/rates", "versions/notes/todo", "README"] {
      write_file("store/{path}", "x")
    }

    expect run_command("prune store --max-age 0s").stdout.lines()[0]
      == "cleared .pinprune/draft: left by an earlier run, freeing 4608 bytes (4.5 KiB)"
    expect names_in("store/versions") == [name, "notes"] and read_file("store/README") == "x"
  })
}

test "a dry run leaves an interrupted run's files, but counts them" with scenarios {
  with_tool(() => {
    names = publish_hourly(["a", "a", "b"])
    main_host()
      .run_function(() => io.rename("store/versions/{names[0]}", "store/.pinprune/{names[0]}"))
    expect run_command("prune store -n --max-age 0s").stdout.lines()[..2] == [
      "would clear .pinprune/{names[0]}: left by an earlier run, freeing 8192 bytes (8.0 KiB)",
      "would remove {names[1]}: too old, freeing 9216 bytes (9.0 KiB)",
    ]

    expect names_in("store/.pinprune") == names[..1]
  })
}

test "a leftover's name can't forge a line of the report" with scenarios {
  with_tool(() => {
    _ = publish_source()
    write_file("store/.pinprune/x\nremoved all", "")
    expect run_command("prune store").stdout.lines().map(line => copy line.cut(' ').0)
      == ["cleared", "kept", "freed"]
  })
}

test "only a folder is a version, and a prune leaves anything else alone" with scenarios {
  with_tool(() => {
    names = publish_hourly(["a", "b"])
    command = "prune store {each("--max-age 0s", "--max-size 9K", "--max-size 18K")}"
    preview = run_command("{command} --dry-run")
    each(Impostor.all).plant("000001-20200101T000000Z", names[1])
    expect run_command("{command} --dry-run") == preview
    expect run_command(command).exit_code == 0
    expect names_in("store/versions").has("000001-20200101T000000Z")
  })
}

test "a prune that starts at any step of a publish waits for its turn" with scenarios {
  with_tool(() => {
    _ = publish_contents("old")
    write_source("new")
    (published, pruner) = at_each_step(
      250,
      () => run_command("publish store source"),
      _ => start_and_wait("prune store --max-age 0s", 100ms),
    )

    if pruner is some(started) { expect started.wait_for_exit(1m) == 0 }
    expect published.exit_code == 0 and check_store() == "new new\n"
  })
}
