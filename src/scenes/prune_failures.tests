// A prune in a damaged store, on a failing disk, or while someone changes a version by hand.
import io
import server/scenarios { main_host, run_command, write_file }
import ../main { with_tool }
import ./helpers {
  Impostor, Meddling, at_each_step, check_store, lose_unsynced_changes, make_link, names_in,
  publish_hourly, refusal, run_failing_each_call,
}

// Returns the number that follows `word` in a line of a prune's report.
fn number_after(word: Str, line: Str) -> Int {
  line.cut_text("{word} ").1?.words().first()?.to_int() else panic("the line has that number")
}

test "a prune removes nothing unless it knows which version is current" with scenarios {
  with_tool(() => {
    expect run_command("prune source --max-size 0") == refusal(`"source" isn't a store`)
    names = publish_hourly(["a", "b"])
    main_host().run_function(() => io.remove_tree("store/versions/{names[1]}"))
    expect run_command("prune store --max-size 0")
      == refusal("\"store/versions/{names[1]}\": no such file or folder")

    main_host().run_function(() => io.remove("store/current"))
    expect run_command("prune store --max-size 0") == refusal("nothing has been published in store")

    make_link("store", "current", "versions/notes")
    expect run_command("prune store --max-size 0")
      == refusal(`"store/current" doesn't lead to a version`)
    expect names_in("store/versions") == names[..1]
  })
}

test "a prune removes nothing if what's current isn't a folder" with scenarios {
  with_tool(() => {
    names = publish_hourly(["a", "b"])
    main_host().run_function(() => io.remove_tree("store/versions/{names[1]}"))
    each(Impostor.all).plant(names[1], names[0])
    expect run_command("prune store --max-age 0s")
      == refusal("\"store/versions/{names[1]}\": it isn't a folder")
    expect names_in("store/versions") == names
  })
}

test "a version that can't be moved is reported as kept, and the others still go" with scenarios {
  with_tool(() => {
    names = publish_hourly(["a", "b", "c"])
    FileControl.rename_new_in.answer_next(:failed(:denied))
    result = run_command("prune store --max-age 0s")
    expect result.exit_code == 1 and result.stderr.contains(names[0])
    expect result.stdout.lines()[..2] == [
      "removed {names[1]}: too old, freeing 9216 bytes (9.0 KiB)",
      "kept {names[0]}: an error got in the way",
    ]

    expect check_store() == "c c\n"
  })
}

test "a version that can't be deleted frees nothing, and doesn't hold up the others"
    with scenarios {
  with_tool(() => {
    names = publish_hourly(["a", "b", "c"])
    main_host().edit_disk(disk => disk.mount("store/versions/{names[0]}/maps"))
    result = run_command("prune store --max-age 0s")
    expect result.exit_code == 1 and result.stderr.contains(names[0])
    expect result.stdout.lines()[..2] == [
      "removed {names[0]}: too old, freeing 0 bytes",
      "removed {names[1]}: too old, freeing 9216 bytes (9.0 KiB)",
    ]
  })
}

test "whatever fails during a prune, no version is left incomplete" with scenarios {
  with_tool(() => {
    names = publish_hourly(["a", "a", "b"])
    _ = simulate(() => run_command("prune store --max-age 0s"))
    expect check_store() == "b b\n"

    expect run_command("prune store --max-age 0s").exit_code == 0
    lose_unsynced_changes()
    expect check_store() == "b b\n"
    expect names_in("store/versions") == names[2..] and names_in("store/.pinprune").is_empty()
  })
}

test "whichever call fails in a prune, no more goes than has to, and the report is true"
    with scenarios {
  with_tool(() => {
    names = publish_hourly(["a", "b", "c"])
    write_file("store/.pinprune/draft/rates", "x")

    // Any two of the versions fit.
    result = run_failing_each_call(200, "prune store --max-size 18K")

    left = names_in("store/versions")
    expect left.size >= 2 and check_store() == "c c\n"
    expect result.exit_code == if result.stderr == "" { 0 } else { 1 }
    if result.exit_code == 0 {
      expect left == names[1..] and names_in("store/.pinprune").is_empty()
    }

    lines = result.stdout.lines()
    totals = lines.last() else {
      expect left == names
      return
    }

    cleared = lines.filter(line => line.starts_with("cleared .pinprune/draft:"))
    expect lines.size == cleared.size + names.size + 1
    expect not lines.has("kept {names[2]}: within the limits")

    var freed = cleared.sum(line => number_after("freeing", line))
    expect (freed == 4608 and not names_in("store/.pinprune").has("draft"))
      or (freed == 0 and result.exit_code == 1)

    for name in names {
      heading = if left.has(name) { "kept {name}:" } else { "removed {name}:" }
      matching = lines.filter(line => line.starts_with(heading))
      expect matching.size == 1
      if left.has(name) { continue }

      bytes = number_after("freeing", matching[0])
      is_deleted = not names_in("store/.pinprune").has(name)
      expect (bytes == 9216 and is_deleted) or (bytes == 0 and result.exit_code == 1)
      freed += bytes
    }

    expect number_after("freed", totals) == freed
    expect number_after("take up", totals) <= left.size * 9216
  })
}

test "a file that leaves a version during a prune doesn't make newer versions go" with scenarios {
  with_tool(() => {
    names = publish_hourly(["a", "b", "c"])
    write_file("store/versions/{names[0]}/scratch", "x".repeat(100_000))
    (result, _) = at_each_step(
      220,
      () => run_command("prune store --max-size 18K"),  // Any two of the versions fit.
      _ => main_host().run_function(() => io.remove("store/versions/{names[0]}/scratch")),
    )

    expect names_in("store/versions") == names[1..]
    expect result.exit_code == 0 and number_after("take up", result.stdout) == 18432
  })
}

test "whatever is done to a version that has to go, the right ones stay and their size is true"
    with scenarios {
  with_tool(() => {
    names = publish_hourly(["a", "b", "c", "d"])
    (meddling, target, is_dry_run) = (each(Meddling.all), each(0, 1), each(false, true))
    (result, _) = at_each_step(
      170,
      // Two of the versions fit, but not with any part of a third.
      () => run_command("prune store --max-size 18K {if is_dry_run { "--dry-run" } else { "" }}"),
      _ => meddling.apply(names[target]),
    )

    expect result.stdout.contains("{names[2]}: within the limits")
    expect number_after("take up", result.stdout) == 18432
    if not is_dry_run { expect names_in("store/versions") == names[2..] }

    // A prune may complain of something that has vanished, but of nothing else.
    expect result.exit_code == if result.stderr == "" { 0 } else { 1 }
    expect result.stderr.lines().all(line => line.ends_with("no such file or folder"))
  })
}
