// Reading the version that was current at a time, and the history that says which that was.
import io
import tasks
import server/scenarios { main_host, run_command, write_file }
import ../main { with_tool }
import ./helpers {
  add_hold, at_each_step, check_store, lose_unsynced_changes, make_link, make_older_store, names_in,
  publish_contents, publish_hourly, read_at, read_with, refusal, replace_and_prune, roll_back_to,
  time_of, write_source,
}

test "a time gives the version that was current then, if that's still kept" with scenarios {
  with_tool(() => {
    times = publish_hourly(["a", "b", "c", "d"]).map(name => time_of(name))
    expect read_at(times[1] - 1s) == "a a" and read_at(times[1]) == "b b"
    expect read_with("--at 2027-03-01T12:30:00+01:00") == "b b"  // That's half an hour later.

    add_hold("2 audit")
    expect run_command("prune store --max-age 0s").exit_code == 0
    expect read_at(times[0] - 1s) == "no such version"
    expect read_at(times[0]) == "no longer kept" and read_at(times[2]) == "no longer kept"
    expect read_at(times[1]) == "b b" and read_at(times[2] - 1s) == "b b"
    expect read_at(times[3]) == "d d" and read_at(times[3] + 1h) == "no such version"
  })
}

test "a time that's malformed, or comes with a version, is refused" with scenarios {
  with_tool(() => {
    options = each(
      "--at yesterday",
      "--at 2027-01-06",
      "--at 2027-01-06T06:05:00",
      "--at 2027-02-30T06:05:00Z",
      "--at 2027-01-06T06:05:00Z --version 1",
    )

    expect run_command("read {options} store report").exit_code == 2
  })
}

test "an older store's listed versions are found by time, and later pruning loses none"
    with scenarios {
  with_tool(() => {
    times = make_older_store()
    expect run_command("prune store --max-age 0s --dry-run").exit_code == 0
    expect not names_in("store").has("history.json")
    expect read_at(times[1]) == "b b" and read_at(times[2]) == "c c"

    add_hold("2 audit")
    if each(false, true) {
      // There's no room for the history until the third version has gone.
      write_file("store/versions/{names_in("store/versions")[1]}/bulk", "x".repeat(4096))
      main_host().edit_disk(disk => { disk.free_bytes = 0 })
    }

    expect run_command("prune store --max-age 0s").exit_code == 0
    expect read_at(times[1]) == "b b" and read_at(times[2]) == "no longer kept"
    expect read_at(times[0] - 1h) == "no longer kept"
  })
}

test "a damaged history is never guessed at, and doesn't stop a prune" with scenarios {
  with_tool(() => {
    names = publish_hourly(["a", "b"])
    too_high =
      `{"versions":["9223372036854775807-20270301T110000Z"],"after_losses":[],"last_number":2}`
    write_file("store/history.json", each("", "\{}", too_high))
    damaged = `"store/history.json" is damaged`
    expect run_command("read --at {time_of(names[1])} store report") == refusal(damaged, 125)
    expect run_command("publish store source") == refusal(damaged)
    expect run_command("remove store 1") == refusal(damaged) and names_in("store/versions") == names
    expect names_in("store/.pinprune").is_empty() and check_store() == "b b\n"
    expect run_command("prune store --max-age 0s").exit_code == 1
    expect names_in("store/versions") == names[1..]
  })
}

test "a reader who asks for a time gets its version, at whichever step the later ones are pruned"
    with scenarios {
  with_tool(() => {
    times = make_older_store()
    add_hold("2 audit")
    _ = tasks.sleep(1m)
    asked = each(1, 2, 3)
    (seen, _) = at_each_step(90, () => read_at(times[asked]), _ => replace_and_prune())

    is_kept = names_in("store/versions").any(name => time_of(name) == times[asked])
    expect seen == if is_kept { ["b b", "c c", "d d"][asked - 1] } else { "no longer kept" }
  })
}

fn check_time_after_failing_publish() {
  write_source("new")
  _ = tasks.sleep(1h)
  _ = simulate(() => run_command("publish store source"))

  // Until the link is synced, a power cut may yet undo a publish that didn't finish.
  if each(false, true) { lose_unsynced_changes() }
  main_host().run_function(() => io.sync("store"))

  (seen, then) = (check_store().trim(), Clock.now())
  expect read_at(then) == seen
  _ = publish_contents("next")
  expect read_at(then) == seen
}

test "whatever fails during a publish, a time only gives its version if that became current"
    with scenarios {
  with_tool(() => {
    _ = publish_contents("old")
    check_time_after_failing_publish()
  })
}

test "whatever fails as a publish starts a history, a time only gives a version that was current"
    with scenarios {
  with_tool(() => {
    _ = publish_contents("old")
    main_host().run_function(() => io.remove("store/history.json"))
    check_time_after_failing_publish()
  })
}

type Step =
  | publish
  | publish_killed
  | roll_back
  | hold_newest
  | prune
  | remove(u8)
  | wait
  | set_clock_back

type Steps = List<Step> where it.size <= 10

test "a time gives what a list of all that have ever been current would" (steps: Steps)
    with scenarios {
  with_tool(() => {
    var ever_current: List<(Text, Text)> = [(publish_contents("first"), "first")]
    var held = List<Text>()
    for at, step in steps {
      match step {
        :publish => ever_current.push((publish_contents("step{at}"), "step{at}"))
        :publish_killed => {
          // Its last step is the only one that changes the link.
          _ = publish_contents("never")
          main_host().run_function(() => io.remove("store/current"))
          make_link("store", "current", "versions/{ever_current[ever_current.size - 1].0}")
        }
        :roll_back => {
          listed = names_in("store/versions")
          (name, text) = ever_current.first_where(((name, _)) => listed.has(name))
            else panic("the current one is listed")
          ever_current.push((roll_back_to(name), copy text))
        }
        :hold_newest => {
          listed = names_in("store/versions")
          add_hold("{listed[listed.size - 1]} step{at}")
          held.push(listed[listed.size - 1])
        }
        :prune => {
          expect run_command("prune store --max-size 0").exit_code == 3
        }
        :remove(choice) => {
          listed = names_in("store/versions")
          name = listed[Int(choice) % listed.size]
          is_removed = run_command("remove store {name}").exit_code == 0
          expect names_in("store/versions")
            == listed.filter(other => other != name or not is_removed)
          expect is_removed == (name != ever_current.last()?.0 and not held.has(name))
        }
        :wait => _ = tasks.sleep(1h)
        :set_clock_back => main_host().move_clock(-90m)
      }
    }

    _ = tasks.sleep(24h)
    for moment in ever_current.flat_map(((name, _)) => [time_of(name) - 1s, time_of(name)]) {
      expected = match ever_current.last_where(((name, _)) => time_of(name) <= moment) {
        none => "no such version"
        some((name, text)) if names_in("store/versions").has(name) => "{text} {text}"
        some(_) => "no longer kept"
      }

      expect read_at(moment) == expected
    }
  })
}
