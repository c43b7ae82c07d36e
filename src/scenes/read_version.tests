// Reading a version that's asked for with --version.
import server/scenarios { run_command }
import ../main { with_tool }
import ./helpers {
  Impostor, at_each_step, names_in, publish_contents, publish_hourly, read_with, refusal,
  replace_and_prune, start_and_wait,
}

test "a version can be read by its name, by its number or as current" with scenarios {
  with_tool(() => {
    names = publish_hourly(["a", "b", "c"])
    for word in [names[1], "2", "000002", "0".repeat(30) + "2"] {
      expect read_with("--version {word}") == "b b"
    }

    expect read_with("--version current") == "c c"
  })
}

test "a version that the store doesn't have isn't read" with scenarios {
  with_tool(() => {
    expect run_command("read --version current source report")
      == refusal("no such version in source: current", 125)

    names = publish_hourly(["a", "b"])
    expect run_command("prune store --max-age 0s").exit_code == 0
    each(Impostor.all).plant(names[0], names[1])
    for word in [names[0], "1", "0", "3", "+2", "''", "9".repeat(30), "000002-20200101T000000Z"] {
      expect read_with("--version {word}") == "no such version"
    }

    expect read_with("--version ../versions/{names[1]}") == "no such version"
  })
}

test "a reader that asks for a version at any step of a prune fails only if that version goes"
    with scenarios {
  with_tool(() => {
    names = publish_hourly(["old", "new"])
    limits = each("--max-age 0s", "--max-age 0s --dry-run", "--max-age 9h")
    (pruned, reader) = at_each_step(
      180,
      () => run_command("prune store {limits}"),
      _ => start_and_wait("read --version 1 store report", 1s),
    )

    expect pruned.exit_code == 0
    late = reader else return
    if names_in("store/versions").has(names[0]) {
      expect late.wait_for_exit(2h) == 0 and late.stdout() == "old old\n"
    } else {
      expect late.wait_for_exit(2h) == 125 and late.stderr().contains("no such version")
    }
  })
}

test "a reader gets the version that it asked for or none, at whichever step that's pruned"
    with scenarios {
  with_tool(() => {
    name = publish_contents("old")
    (word, otherwise) =
      each((copy name, "no such version"), ("1", "no such version"), ("current", "new new"))
    (seen, _) = at_each_step(60, () => read_with("--version {word}"), _ => replace_and_prune())

    expect seen == if names_in("store/versions").has(name) { "old old" } else { otherwise }
  })
}
