// These tests run the real main on a simulated machine.
import file_details
import system
import tasks
import server/scenarios { main_host, run_command, start_command, write_file }
import ./scenes/helpers {
  Impostor, Meddling, add_hold, at_each_step, check_store, files_in, link_count,
  lose_unsynced_changes, make_link, make_older_store, names_in, overlap, printed, publish_contents,
  publish_hourly, publish_source, read_at, read_with, refusal, replace_and_prune, roll_back_to,
  run_failing_each_call, set_group, start_and_wait, stop_being_root, time_of, write_source,
}

// Stands in for a long report. It reads one file of its version, and an hour later another, or
// with --quick, a second later.
fn slow_report() -> u8 {
  folder = system.any_path(Env.get("PINPRUNE_DATA") else panic("a reader is given its folder"))
  {
    rates = io.read_text("{folder}/rates")
    _ = tasks.sleep(if Env.args().is_empty() { 1h } else { 1s })
    Console.print("{rates} {io.read_text("{folder}/maps/north")}")
  } catch e {
    return io.report(1, "report: {e}")
  }

  0
}

fn other_program(name: Str) -> u8 {
  if name == "/proc/self/exe" { keeper.run() } else { slow_report() }
}

// Runs a test's commands on a machine that has a folder to publish, named source.
pub fn with_tool(scene: fn()) {
  files: [(Str, [u8])] = [("source/rates", "1"), ("source/maps/north", "hills")]
  scenarios.run(
    main,
    autostart: false,
    files: files,
    other_programs: name => other_program(name),
    scene,
  )
}

test "a version may have several labels, but a label only one version" with scenarios {
  with_tool(() => {
    names = publish_hourly(["a", "b", "c"])
    for (word, label) in [("1", "year-end"), ("000001", "audit"), ("year-end", "audit")] {
      expect run_command("hold store {word} {label}") == printed(["held {names[0]} as {label}"])
    }

    expect run_command("hold store 2 audit") == refusal("the label audit already holds {names[0]}")
    expect run_command("hold store 9 late") == refusal("no such version in store: 9")
    for command in ["hold store 2 2026", "hold store 2 current", "release store ../current"] {
      expect run_command(command).exit_code == 2
    }

    for label in ["apple", "Zebra"] { add_hold("current {label}") }
    expect run_command("list store")
      == printed(["{names[0]} audit year-end", names[1], "{names[2]} current Zebra apple"])
    expect read_with("--version audit") == "a a"
      and read_with("--version late") == "no such version"
  })
}

test "a held version stays until its last label is released" with scenarios {
  with_tool(() => {
    names = publish_hourly(["a", "b", "c"])
    for label in ["year-end", "audit"] { add_hold("1 {label}") }
    result = run_command("prune store --max-size 9K")
    expect result.exit_code == 3
      and result.stdout.lines()[..5] == [
        "removed {names[1]}: over the size limit, freeing 9216 bytes (9.0 KiB)",
        "kept {names[0]}: held",
        "  held as audit",
        "  held as year-end",
        "kept {names[2]}: current",
      ]

    for label in ["audit", "year-end"] {
      expect names_in("store/versions").has(names[0])
      expect run_command("release store {label}") == printed(["released {label}"])
      expect run_command("release store {label}") == refusal("no such hold in store: {label}")
      expect run_command("prune store --max-age 0s").exit_code == 0
    }

    expect names_in("store/versions") == names[2..]
  })
}

type Damage = closed_folder | file_for_folder | file_for_link | stray_link | stray_name

test "a prune or a removal that can't read the holds removes nothing" with scenarios {
  with_tool(() => {
    names = publish_hourly(["a", "b", "c"])
    add_hold("1 audit")
    write_file("store/.pinprune/draft/rates", "x")
    match each(Damage.all) {
      :closed_folder => main_host().run_function(() => file_details.chmod("store/holds", 0))
      :file_for_folder => main_host().run_function(() => {
        io.remove_tree("store/holds")
        io.save("store/holds", "")
      })
      :file_for_link => write_file("store/holds/other", "")
      :stray_link => make_link("store/holds", "other", "../versions/notes")
      :stray_name => make_link("store/holds", "other~", "../versions/{names[1]}")
    }

    result = run_command(each("prune store --max-age 0s", "remove store 1", "remove store 2"))
    expect result.exit_code == 1 and result.stdout == "" and result.stderr.contains("store/holds")
    expect names_in("store/versions") == names and names_in("store/.pinprune") == ["draft"]
  })
}

test "whatever fails during a hold, one that has succeeded outlasts a power cut" with scenarios {
  with_tool(() => {
    names = publish_hourly(["a", "b"])
    if each(false, true) { add_hold("2 earlier") }
    result = simulate(() => run_command("hold store 1 audit"))
    if result.exit_code != 0 { add_hold("1 audit") }
    lose_unsynced_changes()
    expect run_command("prune store --max-age 0s").exit_code == 0
    expect names_in("store/versions") == names and read_with("--version audit") == "a a"
  })
}

test "whatever fails during a release, a power cut can't bring back a hold on a pruned version"
    with scenarios {
  with_tool(() => {
    names = publish_hourly(["a", "b"])
    add_hold("1 audit")
    result = simulate(() => run_command("release store audit"))
    expect run_command("prune store --max-age 0s").exit_code == 0
    lose_unsynced_changes()
    is_held = names_in("store/holds") == ["audit"]
    expect names_in("store/versions").has(names[0]) == is_held
    expect result.exit_code != 0 or not is_held
  })
}

test "however a hold and a prune overlap, the hold keeps its version or fails" with scenarios {
  with_tool(() => {
    names = publish_hourly(["a", "b"])
    (held, pruned) = overlap("hold store 1 audit", "prune store --max-age 0s") else return
    expect pruned == 0 and held == if names_in("store/versions").has(names[0]) { 0 } else { 1 }
  })
}

test "a time gives the version that was current then, if that's still kept" with scenarios {
  with_tool(() => {
    times = publish_hourly(["a", "b", "c", "d"]).map(name => time_of(name))
    expect read_at(times[1] - 1s) == "a a" and read_at(times[1]) == "b b"
    expect read_with("--at 2027-03-01T12:30:00+01:00") == "b b"  // That's half an hour later.

    add_hold("2 audit")
    expect run_command("prune store --max-age 0s").exit_code == 0
    expect read_at(times[0] - 1s) == "no such version"
    expect read_at(times[0]) == "no longer kept" and read_at(times[2]) == "no longer kept"
    expect read_at(times[1]) == "b b" and read_at(times[2] - 1s) == "b b"
    expect read_at(times[3]) == "d d" and read_at(times[3] + 1h) == "no such version"
  })
}

test "a time that's malformed, or comes with a version, is refused" with scenarios {
  with_tool(() => {
    options = each(
      "--at yesterday",
      "--at 2027-01-06",
      "--at 2027-01-06T06:05:00",
      "--at 2027-02-30T06:05:00Z",
      "--at 2027-01-06T06:05:00Z --version 1",
    )

    expect run_command("read {options} store report").exit_code == 2
  })
}

test "an older store's listed versions are found by time, and later pruning loses none"
    with scenarios {
  with_tool(() => {
    times = make_older_store()
    expect run_command("prune store --max-age 0s --dry-run").exit_code == 0
    expect not names_in("store").has("history.json")
    expect read_at(times[1]) == "b b" and read_at(times[2]) == "c c"

    add_hold("2 audit")
    if each(false, true) {
      // There's no room for the history until the third version has gone.
      write_file("store/versions/{names_in("store/versions")[1]}/bulk", "x".repeat(4096))
      main_host().edit_disk(disk => { disk.free_bytes = 0 })
    }

    expect run_command("prune store --max-age 0s").exit_code == 0
    expect read_at(times[1]) == "b b" and read_at(times[2]) == "no longer kept"
    expect read_at(times[0] - 1h) == "no longer kept"
  })
}

test "a damaged history is never guessed at, and doesn't stop a prune" with scenarios {
  with_tool(() => {
    names = publish_hourly(["a", "b"])
    too_high =
      `{"versions":["9223372036854775807-20270301T110000Z"],"after_losses":[],"last_number":2}`
    write_file("store/history.json", each("", "\{}", too_high))
    damaged = `"store/history.json" is damaged`
    expect run_command("read --at {time_of(names[1])} store report") == refusal(damaged, 125)
    expect run_command("publish store source") == refusal(damaged)
    expect run_command("remove store 1") == refusal(damaged) and names_in("store/versions") == names
    expect names_in("store/.pinprune").is_empty() and check_store() == "b b\n"
    expect run_command("prune store --max-age 0s").exit_code == 1
    expect names_in("store/versions") == names[1..]
  })
}

fn check_time_after_failing_publish() {
  write_source("new")
  _ = tasks.sleep(1h)
  _ = simulate(() => run_command("publish store source"))

  // Until the link is synced, a power cut may yet undo a publish that didn't finish.
  if each(false, true) { lose_unsynced_changes() }
  main_host().run_function(() => io.sync("store"))

  (seen, then) = (check_store().trim(), Clock.now())
  expect read_at(then) == seen
  _ = publish_contents("next")
  expect read_at(then) == seen
}

test "whatever fails during a publish, a time only gives its version if that became current"
    with scenarios {
  with_tool(() => {
    _ = publish_contents("old")
    check_time_after_failing_publish()
  })
}

test "whatever fails as a publish starts a history, a time only gives a version that was current"
    with scenarios {
  with_tool(() => {
    _ = publish_contents("old")
    main_host().run_function(() => io.remove("store/history.json"))
    check_time_after_failing_publish()
  })
}

test "a reader who asks for a time gets its version, at whichever step the later ones are pruned"
    with scenarios {
  with_tool(() => {
    times = make_older_store()
    add_hold("2 audit")
    _ = tasks.sleep(1m)
    asked = each(1, 2, 3)
    (seen, _) = at_each_step(90, () => read_at(times[asked]), _ => replace_and_prune())

    is_kept = names_in("store/versions").any(name => time_of(name) == times[asked])
    expect seen == if is_kept { ["b b", "c c", "d d"][asked - 1] } else { "no longer kept" }
  })
}

type Step =
  | publish
  | publish_killed
  | roll_back
  | hold_newest
  | prune
  | remove(u8)
  | wait
  | set_clock_back

type Steps = List<Step> where it.size <= 10

test "a time gives what a list of all that have ever been current would" (steps: Steps)
    with scenarios {
  with_tool(() => {
    var ever_current: List<(Text, Text)> = [(publish_contents("first"), "first")]
    var held = List<Text>()
    for at, step in steps {
      match step {
        :publish => ever_current.push((publish_contents("step{at}"), "step{at}"))
        :publish_killed => {
          // Its last step is the only one that changes the link.
          _ = publish_contents("never")
          main_host().run_function(() => io.remove("store/current"))
          make_link("store", "current", "versions/{ever_current[ever_current.size - 1].0}")
        }
        :roll_back => {
          listed = names_in("store/versions")
          (name, text) = ever_current.first_where(((name, _)) => listed.has(name))
            else panic("the current one is listed")
          ever_current.push((roll_back_to(name), copy text))
        }
        :hold_newest => {
          listed = names_in("store/versions")
          add_hold("{listed[listed.size - 1]} step{at}")
          held.push(listed[listed.size - 1])
        }
        :prune => {
          expect run_command("prune store --max-size 0").exit_code == 3
        }
        :remove(choice) => {
          listed = names_in("store/versions")
          name = listed[Int(choice) % listed.size]
          is_removed = run_command("remove store {name}").exit_code == 0
          expect names_in("store/versions")
            == listed.filter(other => other != name or not is_removed)
          expect is_removed == (name != ever_current.last()?.0 and not held.has(name))
        }
        :wait => _ = tasks.sleep(1h)
        :set_clock_back => main_host().move_clock(-90m)
      }
    }

    _ = tasks.sleep(24h)
    for moment in ever_current.flat_map(((name, _)) => [time_of(name) - 1s, time_of(name)]) {
      expected = match ever_current.last_where(((name, _)) => time_of(name) <= moment) {
        none => "no such version"
        some((name, text)) if names_in("store/versions").has(name) => "{text} {text}"
        some(_) => "no longer kept"
      }

      expect read_at(moment) == expected
    }
  })
}

test "a rollback adds a current version that shares an older one's files, but not its labels"
    with scenarios {
  with_tool(() => {
    make_link("source", "link", "rates")
    names = publish_hourly(["a", "b"])
    add_hold("1 audit")
    reader = start_command("read store report")
    _ = tasks.sleep(10m)
    expect run_command("rollback store 3") == refusal("no such version in store: 3")

    name = roll_back_to(each("1", "audit"))
    expect name.starts_with("000003-") and Clock.now() - time_of(name) < 2s
    expect run_command("list store") == printed(["{names[0]} audit", names[1], "{name} current"])
    expect link_count("store/current/rates") == 2 and link_count("store/current/link") == 2
    expect check_store() == "a a\n"
    expect reader.wait_for_exit(2h) == 0 and reader.stdout() == "b b\n"
  })
}

test "a rollback that can't share a file, or give a folder its group, changes nothing"
    with scenarios {
  with_tool(() => {
    stop_being_root()
    names = publish_hourly(["a", "b"])
    if each(false, true) {
      FileControl.link_in.answer_next(:failed(:invalid))
    } else {
      main_host().edit_disk(disk => { disk.user = 0 })
      set_group("store/versions/{names[0]}/maps", 4, 0o750)
      main_host().edit_disk(disk => { disk.user = 1000 })
    }

    result = run_command("rollback store 1")
    expect result.exit_code == 1 and result.stderr.contains("/maps")
    expect names_in("store/versions") == names and names_in("store/.pinprune").is_empty()
    expect check_store() == "b b\n"
  })
}

test "whatever fails during a rollback, the old version or the new one is current" with scenarios {
  with_tool(() => {
    _ = publish_hourly(["good", "bad"])
    result = simulate(() => run_command("rollback store 1"))
    expect run_command("prune store --max-age 0s").exit_code == 0
    lose_unsynced_changes()

    seen = check_store()
    expect seen == "good good\n" or (seen == "bad bad\n" and result.exit_code != 0)
    expect read_at(Clock.now()) == seen.trim()
    _ = publish_contents("next")
    expect check_store() == "next next\n"
  })
}

test "a version that's pruned or deleted at any step of a rollback never gives part of one"
    with scenarios {
  with_tool(() => {
    names = publish_hourly(["good", "bad"])
    before = files_in("store/versions/{names[0]}")
    is_by_hand = each(false, true)
    (result, _) = at_each_step(
      200,
      () => run_command("rollback store 1"),
      _ => {
        if is_by_hand { return Meddling.remove_all.apply(names[0]) }
        _ = start_and_wait("prune store --max-age 0s", 1s)
      },
    )

    if result.exit_code == 0 { expect files_in("store/current") == before }
    if result.exit_code != 0 and not is_by_hand {
      expect result == refusal("no such version in store: 1")
    }

    expect read_with("") == if result.exit_code == 0 { "good good" } else { "bad bad" }
  })
}

// Returns the folders whose contents the store's owner can't remove, since they're another user's.
fn foreign_folders() -> List<Text> {
  main_host().run_function(() => {
    top = io.Folder.open_to_read("store")
    top.walk(enter: _ => true).map(entry => copy entry.name).filter(name => {
      file_details.metadata_in(top, name) is some(details)
        and details.kind is :folder
        and details.user != 1000
        and not (name.starts_with(".pinprune/") and top.list_names(name).is_empty())
    })
  })
}

test "whatever fails while root works in another user's store, that user can carry on"
    with scenarios {
  with_tool(() => {
    stop_being_root()
    _ = publish_hourly(["a", "b"])
    command = each("hold store 1 audit", "rollback store 1", "remove store 2")
    if command.starts_with("remove") {
      _ = publish_source()
      main_host().run_function(() => io.remove("store/history.json"))  // So that root writes it.
    }

    main_host().edit_disk(disk => { disk.user = 0 })
    _ = simulate(() => run_command(command))
    expect foreign_folders().is_empty()

    main_host().edit_disk(disk => { disk.user = 1000 })
    add_hold("1 audit")
    expect run_command("release store audit").exit_code == 0
    name = publish_contents("c")
    expect run_command("prune store --max-age 0s").exit_code == 0
    expect names_in("store/versions") == [name]
  })
}

test "a removal takes just its version, and frees only the files that no other has" with scenarios {
  with_tool(() => {
    (second, freed) = each(("a", "8192 bytes (8.0 KiB)"), ("b", "9216 bytes (9.0 KiB)"))
    names = publish_hourly(["a", second, "c"])
    write_file("store/.pinprune/draft/rates", "x")
    expect run_command("remove store {each(copy names[1], "2", "000002")}")
      == printed(["removed {names[1]}: by request, freeing {freed}"])

    expect run_command("list store") == printed([names[0], "{names[2]} current"])
    expect names_in("store/.pinprune") == ["draft"]
    expect read_with("--version 1") == "a a" and read_with("--version 2") == "no such version"
    expect check_store() == "c c\n"
  })
}

test "a removal needs a store, and exactly one version that it has" with scenarios {
  with_tool(() => {
    names = publish_hourly(["a", "b", "c"])
    for words in ["", "1 2", "1 --max-age 1d", "1 --dry-run"] {
      expect run_command("remove store {words}").exit_code == 2
    }

    impostor = "000009-20200101T000000Z"
    each(Impostor.all).plant(impostor, names[0])
    before = names_in("store/versions")
    for word in ["9", impostor, "unheard-of", "''", "..", "../versions/{names[0]}"] {
      result = run_command("remove store {word}")
      expect result.exit_code == 1 and result.stdout == ""
      expect result.stderr.contains("no such version")
    }

    expect names_in("store/versions") == before
    expect run_command("remove source 1") == refusal(`"source" isn't a store`)
    expect run_command("remove nowhere 1") == refusal(`"nowhere": no such file or folder`)
    expect not names_in(".").has("nowhere") and names_in("source") == ["maps", "rates"]
  })
}

test "a version that's current, pinned or held isn't removed, and the refusal says why"
    with scenarios {
  with_tool(() => {
    names = publish_hourly(["a", "b"])
    for word in ["current", "2"] {
      expect run_command("remove store {word}") == refusal("can't remove {names[1]}: current")
    }

    reader = start_command("read --version 1 store report")
    _ = tasks.sleep(1m)
    unseen = "  pinned by a process that can't be seen from here"  // No locks are listed here.
    expect run_command("remove store 1") == refusal("can't remove {names[0]}: pinned\n{unseen}")

    for label in ["year-end", "audit"] { add_hold("1 {label}") }
    labels = "  held as audit\n  held as year-end"
    expect run_command("remove store 1")
      == refusal("can't remove {names[0]}: pinned\n{labels}\n{unseen}")

    expect reader.wait_for_exit(2h) == 0 and reader.stdout() == "a a\n"
    for word in ["audit", "1"] {
      expect run_command("remove store {word}")
        == refusal("can't remove {names[0]}: held\n{labels}")
    }

    for label in ["year-end", "audit"] {
      expect run_command("release store {label}").exit_code == 0
    }

    expect run_command("remove store 1").exit_code == 0 and names_in("store/versions") == names[1..]
  })
}

test "a removal is refused unless there's a current version to stay" with scenarios {
  with_tool(() => {
    names = publish_hourly(["a", "b"])
    lost = system.any_path(each("store/versions/{names[1]}", "store/current"))
    main_host().run_function(() => io.remove_tree(lost))
    expect run_command("remove store 1").exit_code == 1 and read_with("--version 1") == "a a"
  })
}

test "a removal starts an older store's history, even on a full disk" with scenarios {
  with_tool(() => {
    times = make_older_store()
    if each(false, true) {
      write_file("store/versions/{names_in("store/versions")[1]}/bulk", "x".repeat(4096))
      main_host().edit_disk(disk => { disk.free_bytes = 0 })
    }

    expect run_command("remove store 3").exit_code == 0
    expect read_at(times[2] - 1s) == "b b" and read_at(times[2]) == "no longer kept"
    expect read_at(times[3]) == "d d" and names_in("store/.pinprune").is_empty()
  })
}

test "a removal that can't delete its version's files frees nothing, and fails" with scenarios {
  with_tool(() => {
    names = publish_hourly(["a", "b"])
    main_host().edit_disk(disk => disk.mount("store/versions/{names[0]}/maps"))
    result = run_command("remove store 1")
    expect result.exit_code == 1 and result.stderr.contains(names[0])
    expect result.stdout == "removed {names[0]}: by request, freeing 0 bytes\n"
  })
}

test "whatever fails during a removal, the others stay whole, and a success outlasts a power cut"
    with scenarios {
  with_tool(() => {
    names = publish_hourly(["a", "a", "a"])
    result = simulate(() => run_command("remove store 2"))
    lose_unsynced_changes()

    left = names_in("store/versions")
    expect left == [names[0], names[2]] or (left == names and result.exit_code != 0)
    expect result.exit_code != 0 or names_in("store/.pinprune").is_empty()
    expect run_command("prune store").exit_code == 0 and names_in("store/.pinprune").is_empty()
    expect check_store() == "a a\n"
  })
}

test "whichever call fails in a removal, what it says is true, and no time is forgotten"
    with scenarios {
  with_tool(() => {
    times = make_older_store()
    names = names_in("store/versions")
    result = run_failing_each_call(150, "remove store 3")

    expect result.exit_code == if result.stderr == "" { 0 } else { 1 }
    expect read_at(times[1]) == "b b" and read_at(times[3]) == "d d"
    if names_in("store/versions") == names {
      expect result.exit_code == 1 and result.stdout == "" and read_at(times[2]) == "c c"
      return
    }

    freed = if result.exit_code == 0 { "9216 bytes (9.0 KiB)" } else { "0 bytes" }
    expect result.stdout == "removed {names[1]}: by request, freeing {freed}\n"
    expect result.exit_code == 1 or names_in("store/.pinprune").is_empty()
    expect read_at(times[2]) == "no longer kept"
  })
}

test "however a removal overlaps a hold, or another removal, just one of them succeeds"
    with scenarios {
  with_tool(() => {
    names = publish_hourly(["a", "b"])
    other = each("hold store 1 audit", "remove store 01")
    codes = overlap("remove store 1", other) else return
    expect codes is (0, 1) | (1, 0)

    is_held = other.starts_with("hold") and codes.1 == 0
    expect names_in("store/versions").has(names[0]) == is_held and check_store() == "b b\n"
  })
}

test "however a removal overlaps a rollback to its version, that's whole or doesn't happen"
    with scenarios {
  with_tool(() => {
    _ = publish_hourly(["a", "b"])
    codes = overlap("remove store 1", "rollback store 1") else return
    expect (codes, check_store()) is ((0, 0), "a a\n") | ((0, 1), "b b\n")
  })
}

test "a reader that starts at any step of its version's removal keeps it, or doesn't run"
    with scenarios {
  with_tool(() => {
    names = publish_hourly(["a", "b"])
    (result, reader) = at_each_step(
      150,
      () => run_command("remove store 1"),
      _ => start_and_wait("read --version 1 store report", 1s),
    )

    late = reader else return
    if names_in("store/versions") == names {
      expect result.exit_code == 1 and result.stderr.contains(": pinned")
      expect late.wait_for_exit(2h) == 0 and late.stdout() == "a a\n"
    } else {
      expect result.exit_code == 0
      expect late.wait_for_exit(2h) == 125 and late.stderr().contains("no such version")
    }
  })
}
