// Removing one version on request.
import io
import system
import tasks
import server/scenarios { main_host, run_command, start_command, write_file }
import ../main { with_tool }
import ./helpers {
  Impostor, add_hold, at_each_step, check_store, lose_unsynced_changes, make_older_store, names_in,
  overlap, printed, publish_hourly, read_at, read_with, refusal, run_failing_each_call,
  start_and_wait,
}

test "a removal takes just its version, and frees only the files that no other has" with scenarios {
  with_tool(() => {
    (second, freed) = each(("a", "8192 bytes (8.0 KiB)"), ("b", "9216 bytes (9.0 KiB)"))
    names = publish_hourly(["a", second, "c"])
    write_file("store/.pinprune/draft/rates", "x")
    expect run_command("remove store {each(copy names[1], "2", "000002")}")
      == printed(["removed {names[1]}: by request, freeing {freed}"])

    expect run_command("list store") == printed([names[0], "{names[2]} current"])
    expect names_in("store/.pinprune") == ["draft"]
    expect read_with("--version 1") == "a a" and read_with("--version 2") == "no such version"
    expect check_store() == "c c\n"
  })
}

test "a removal needs a store, and exactly one version that it has" with scenarios {
  with_tool(() => {
    names = publish_hourly(["a", "b", "c"])
    for words in ["", "1 2", "1 --max-age 1d", "1 --dry-run"] {
      expect run_command("remove store {words}").exit_code == 2
    }

    impostor = "000009-20200101T000000Z"
    each(Impostor.all).plant(impostor, names[0])
    before = names_in("store/versions")
    for word in ["9", impostor, "unheard-of", "''", "..", "../versions/{names[0]}"] {
      result = run_command("remove store {word}")
      expect result.exit_code == 1 and result.stdout == ""
      expect result.stderr.contains("no such version")
    }

    expect names_in("store/versions") == before
    expect run_command("remove source 1") == refusal(`"source" isn't a store`)
    expect run_command("remove nowhere 1") == refusal(`"nowhere": no such file or folder`)
    expect not names_in(".").has("nowhere") and names_in("source") == ["maps", "rates"]
  })
}

test "a version that's current, pinned or held isn't removed, and the refusal says why"
    with scenarios {
  with_tool(() => {
    names = publish_hourly(["a", "b"])
    for word in ["current", "2"] {
      expect run_command("remove store {word}") == refusal("can't remove {names[1]}: current")
    }

    reader = start_command("read --version 1 store report")
    _ = tasks.sleep(1m)
    unseen = "  pinned by a process that can't be seen from here"  // No locks are listed here.
    expect run_command("remove store 1") == refusal("can't remove {names[0]}: pinned\n{unseen}")

    for label in ["year-end", "audit"] { add_hold("1 {label}") }
    labels = "  held as audit\n  held as year-end"
    expect run_command("remove store 1")
      == refusal("can't remove {names[0]}: pinned\n{labels}\n{unseen}")

    expect reader.wait_for_exit(2h) == 0 and reader.stdout() == "a a\n"
    for word in ["audit", "1"] {
      expect run_command("remove store {word}")
        == refusal("can't remove {names[0]}: held\n{labels}")
    }

    for label in ["year-end", "audit"] {
      expect run_command("release store {label}").exit_code == 0
    }

    expect run_command("remove store 1").exit_code == 0 and names_in("store/versions") == names[1..]
  })
}

test "a removal is refused unless there's a current version to stay" with scenarios {
  with_tool(() => {
    names = publish_hourly(["a", "b"])
    lost = system.any_path(each("store/versions/{names[1]}", "store/current"))
    main_host().run_function(() => io.remove_tree(lost))
    expect run_command("remove store 1").exit_code == 1 and read_with("--version 1") == "a a"
  })
}

test "a removal starts an older store's history, even on a full disk" with scenarios {
  with_tool(() => {
    times = make_older_store()
    if each(false, true) {
      write_file("store/versions/{names_in("store/versions")[1]}/bulk", "x".repeat(4096))
      main_host().edit_disk(disk => { disk.free_bytes = 0 })
    }

    expect run_command("remove store 3").exit_code == 0
    expect read_at(times[2] - 1s) == "b b" and read_at(times[2]) == "no longer kept"
    expect read_at(times[3]) == "d d" and names_in("store/.pinprune").is_empty()
  })
}

test "a removal that can't delete its version's files frees nothing, and fails" with scenarios {
  with_tool(() => {
    names = publish_hourly(["a", "b"])
    main_host().edit_disk(disk => disk.mount("store/versions/{names[0]}/maps"))
    result = run_command("remove store 1")
    expect result.exit_code == 1 and result.stderr.contains(names[0])
    expect result.stdout == "removed {names[0]}: by request, freeing 0 bytes\n"
  })
}

test "whatever fails during a removal, the others stay whole, and a success outlasts a power cut"
    with scenarios {
  with_tool(() => {
    names = publish_hourly(["a", "a", "a"])
    result = simulate(() => run_command("remove store 2"))
    lose_unsynced_changes()

    left = names_in("store/versions")
    expect left == [names[0], names[2]] or (left == names and result.exit_code != 0)
    expect result.exit_code != 0 or names_in("store/.pinprune").is_empty()
    expect run_command("prune store").exit_code == 0 and names_in("store/.pinprune").is_empty()
    expect check_store() == "a a\n"
  })
}

test "whichever call fails in a removal, what it says is true, and no time is forgotten"
    with scenarios {
  with_tool(() => {
    times = make_older_store()
    names = names_in("store/versions")
    result = run_failing_each_call(150, "remove store 3")

    expect result.exit_code == if result.stderr == "" { 0 } else { 1 }
    expect read_at(times[1]) == "b b" and read_at(times[3]) == "d d"
    if names_in("store/versions") == names {
      expect result.exit_code == 1 and result.stdout == "" and read_at(times[2]) == "c c"
      return
    }

    freed = if result.exit_code == 0 { "9216 bytes (9.0 KiB)" } else { "0 bytes" }
    expect result.stdout == "removed {names[1]}: by request, freeing {freed}\n"
    expect result.exit_code == 1 or names_in("store/.pinprune").is_empty()
    expect read_at(times[2]) == "no longer kept"
  })
}

test "however a removal overlaps a hold, or another removal, just one of them succeeds"
    with scenarios {
  with_tool(() => {
    names = publish_hourly(["a", "b"])
    other = each("hold store 1 audit", "remove store 01")
    codes = overlap("remove store 1", other) else return
    expect codes is (0, 1) | (1, 0)

    is_held = other.starts_with("hold") and codes.1 == 0
    expect names_in("store/versions").has(names[0]) == is_held and check_store() == "b b\n"
  })
}

test "however a removal overlaps a rollback to its version, that's whole or doesn't happen"
    with scenarios {
  with_tool(() => {
    _ = publish_hourly(["a", "b"])
    codes = overlap("remove store 1", "rollback store 1") else return
    expect (codes, check_store()) is ((0, 0), "a a\n") | ((0, 1), "b b\n")
  })
}

test "a reader that starts at any step of its version's removal keeps it, or doesn't run"
    with scenarios {
  with_tool(() => {
    names = publish_hourly(["a", "b"])
    (result, reader) = at_each_step(
      150,
      () => run_command("remove store 1"),
      _ => start_and_wait("read --version 1 store report", 1s),
    )

    late = reader else return
    if names_in("store/versions") == names {
      expect result.exit_code == 1 and result.stderr.contains(": pinned")
      expect late.wait_for_exit(2h) == 0 and late.stdout() == "a a\n"
    } else {
      expect result.exit_code == 0
      expect late.wait_for_exit(2h) == 125 and late.stderr().contains("no such version")
    }
  })
}
