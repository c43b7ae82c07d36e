// Making an older version current again.
import tasks
import server/scenarios { main_host, run_command, start_command }
import ../main { with_tool }
import ./helpers {
  Meddling, add_hold, at_each_step, check_store, files_in, link_count, lose_unsynced_changes,
  make_link, names_in, printed, publish_contents, publish_hourly, read_at, read_with, refusal,
  roll_back_to, set_group, start_and_wait, stop_being_root, time_of,
}

test "a rollback adds a current version that shares an older one's files, but not its labels"
    with scenarios {
  with_tool(() => {
    make_link("source", "link", "rates")
    names = publish_hourly(["a", "b"])
    add_hold("1 audit")
    reader = start_command("read store report")
    _ = tasks.sleep(10m)
    expect run_command("rollback store 3") == refusal("no such version in store: 3")

    name = roll_back_to(each("1", "audit"))
    expect name.starts_with("000003-") and Clock.now() - time_of(name) < 2s
    expect run_command("list store") == printed(["{names[0]} audit", names[1], "{name} current"])
    expect link_count("store/current/rates") == 2 and link_count("store/current/link") == 2
    expect check_store() == "a a\n"
    expect reader.wait_for_exit(2h) == 0 and reader.stdout() == "b b\n"
  })
}

test "a rollback that can't share a file, or give a folder its group, changes nothing"
    with scenarios {
  with_tool(() => {
    stop_being_root()
    names = publish_hourly(["a", "b"])
    if each(false, true) {
      FileControl.link_in.answer_next(:failed(:invalid))
    } else {
      main_host().edit_disk(disk => { disk.user = 0 })
      set_group("store/versions/{names[0]}/maps", 4, 0o750)
      main_host().edit_disk(disk => { disk.user = 1000 })
    }

    result = run_command("rollback store 1")
    expect result.exit_code == 1 and result.stderr.contains("/maps")
    expect names_in("store/versions") == names and names_in("store/.pinprune").is_empty()
    expect check_store() == "b b\n"
  })
}

test "whatever fails during a rollback, the old version or the new one is current" with scenarios {
  with_tool(() => {
    _ = publish_hourly(["good", "bad"])
    result = simulate(() => run_command("rollback store 1"))
    expect run_command("prune store --max-age 0s").exit_code == 0
    lose_unsynced_changes()

    seen = check_store()
    expect seen == "good good\n" or (seen == "bad bad\n" and result.exit_code != 0)
    expect read_at(Clock.now()) == seen.trim()
    _ = publish_contents("next")
    expect check_store() == "next next\n"
  })
}

test "a version that's pruned or deleted at any step of a rollback never gives part of one"
    with scenarios {
  with_tool(() => {
    names = publish_hourly(["good", "bad"])
    before = files_in("store/versions/{names[0]}")
    is_by_hand = each(false, true)
    (result, _) = at_each_step(
      200,
      () => run_command("rollback store 1"),
      _ => {
        if is_by_hand { return Meddling.remove_all.apply(names[0]) }
        _ = start_and_wait("prune store --max-age 0s", 1s)
      },
    )

    if result.exit_code == 0 { expect files_in("store/current") == before }
    if result.exit_code != 0 and not is_by_hand {
      expect result == refusal("no such version in store: 1")
    }

    expect read_with("") == if result.exit_code == 0 { "good good" } else { "bad bad" }
  })
}
