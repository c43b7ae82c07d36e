// Holding and releasing versions.
import file_details
import io
import server/scenarios { main_host, run_command, write_file }
import ../main { with_tool }
import ./helpers {
  add_hold, lose_unsynced_changes, make_link, names_in, overlap, printed, publish_hourly, read_with,
  refusal,
}

test "a version may have several labels, but a label only one version" with scenarios {
  with_tool(() => {
    names = publish_hourly(["a", "b", "c"])
    for (word, label) in [("1", "year-end"), ("000001", "audit"), ("year-end", "audit")] {
      expect run_command("hold store {word} {label}") == printed(["held {names[0]} as {label}"])
    }

    expect run_command("hold store 2 audit") == refusal("the label audit already holds {names[0]}")
    expect run_command("hold store 9 late") == refusal("no such version in store: 9")
    for command in ["hold store 2 2026", "hold store 2 current", "release store ../current"] {
      expect run_command(command).exit_code == 2
    }

    for label in ["apple", "Zebra"] { add_hold("current {label}") }
    expect run_command("list store")
      == printed(["{names[0]} audit year-end", names[1], "{names[2]} current Zebra apple"])
    expect read_with("--version audit") == "a a"
      and read_with("--version late") == "no such version"
  })
}

test "a held version stays until its last label is released" with scenarios {
  with_tool(() => {
    names = publish_hourly(["a", "b", "c"])
    for label in ["year-end", "audit"] { add_hold("1 {label}") }
    result = run_command("prune store --max-size 9K")
    expect result.exit_code == 3
      and result.stdout.lines()[..5] == [
        "removed {names[1]}: over the size limit, freeing 9216 bytes (9.0 KiB)",
        "kept {names[0]}: held",
        "  held as audit",
        "  held as year-end",
        "kept {names[2]}: current",
      ]

    for label in ["audit", "year-end"] {
      expect names_in("store/versions").has(names[0])
      expect run_command("release store {label}") == printed(["released {label}"])
      expect run_command("release store {label}") == refusal("no such hold in store: {label}")
      expect run_command("prune store --max-age 0s").exit_code == 0
    }

    expect names_in("store/versions") == names[2..]
  })
}

type Damage = closed_folder | file_for_folder | file_for_link | stray_link | stray_name

test "a prune or a removal that can't read the holds removes nothing" with scenarios {
  with_tool(() => {
    names = publish_hourly(["a", "b", "c"])
    add_hold("1 audit")
    write_file("store/.pinprune/draft/rates", "x")
    match each(Damage.all) {
      :closed_folder => main_host().run_function(() => file_details.chmod("store/holds", 0))
      :file_for_folder => main_host().run_function(() => {
        io.remove_tree("store/holds")
        io.save("store/holds", "")
      })
      :file_for_link => write_file("store/holds/other", "")
      :stray_link => make_link("store/holds", "other", "../versions/notes")
      :stray_name => make_link("store/holds", "other~", "../versions/{names[1]}")
    }

    result = run_command(each("prune store --max-age 0s", "remove store 1", "remove store 2"))
    expect result.exit_code == 1 and result.stdout == "" and result.stderr.contains("store/holds")
    expect names_in("store/versions") == names and names_in("store/.pinprune") == ["draft"]
  })
}

test "whatever fails during a hold, one that has succeeded outlasts a power cut" with scenarios {
  with_tool(() => {
    names = publish_hourly(["a", "b"])
    if each(false, true) { add_hold("2 earlier") }
    result = simulate(() => run_command("hold store 1 audit"))
    if result.exit_code != 0 { add_hold("1 audit") }
    lose_unsynced_changes()
    expect run_command("prune store --max-age 0s").exit_code == 0
    expect names_in("store/versions") == names and read_with("--version audit") == "a a"
  })
}

test "whatever fails during a release, a power cut can't bring back a hold on a pruned version"
    with scenarios {
  with_tool(() => {
    names = publish_hourly(["a", "b"])
    add_hold("1 audit")
    result = simulate(() => run_command("release store audit"))
    expect run_command("prune store --max-age 0s").exit_code == 0
    lose_unsynced_changes()
    is_held = names_in("store/holds") == ["audit"]
    expect names_in("store/versions").has(names[0]) == is_held
    expect result.exit_code != 0 or not is_held
  })
}

test "however a hold and a prune overlap, the hold keeps its version or fails" with scenarios {
  with_tool(() => {
    names = publish_hourly(["a", "b"])
    (held, pruned) = overlap("hold store 1 audit", "prune store --max-age 0s") else return
    expect pruned == 0 and held == if names_in("store/versions").has(names[0]) { 0 } else { 1 }
  })
}
