// What a publish keeps, shares and refuses, and what it leaves if it's interrupted.
import file_details
import io
import system
import tasks
import server/scenarios { main_host, read_file, run_command, write_file }
import ../main { with_tool }
import ./helpers {
  check_store, files_in, link_count, lose_unsynced_changes, make_link, names_in, publish_contents,
  publish_hourly, publish_source, refusal, set_group, stop_being_root, write_source,
}

test "each publish adds a version, and makes it current" with scenarios {
  with_tool(() => {
    first = publish_source()
    write_file("source/rates", "2")
    second = publish_source()
    expect first.starts_with("000001-") and second.starts_with("000002-")
    expect read_file("store/versions/{first}/rates") == "1"
    expect read_file("store/versions/{second}/rates") == "2"
    expect read_file("store/versions/{second}/maps/north") == "hills"
    main_host().run_function(() => { expect io.read_text("store/current/rates") == "2" })
  })
}

test "a version's files are read-only, and keep their read and execute bits" with scenarios {
  with_tool(() => {
    main_host().run_function(() => {
      file_details.chmod("source/rates", 0o4770)
      file_details.chmod("source/maps", 0o550)
      file_details.chmod("source", 0o710)
    })

    _ = publish_source()
    main_host().run_function(() => {
      expect file_details.metadata("store/current/rates", true)?.mode == 0o550
      expect file_details.metadata("store/current/maps", true)?.mode == 0o750
      expect file_details.metadata("store/current", true)?.mode == 0o710
    })
  })
}

test "a file keeps its time, and a shared one has the time that it was first published with"
    with scenarios {
  with_tool(() => {
    original = main_host().run_function(() => io.stat("source/rates")?.modified)
    for _ in 0..2 {
      _ = tasks.sleep(1h)
      _ = publish_source()
      expect main_host().run_function(() => io.stat("store/current/rates")?.modified) == original
      write_file("source/rates", "1")
    }
  })
}

test "a store can be a new disk, and other users can't hold its writers' turn" with scenarios {
  with_tool(() => {
    main_host().run_function(() => io.make_folders("store/lost+found"))
    _ = publish_source()
    main_host().run_function(() => {
      expect file_details.metadata("store/.pinprune", false)?.mode == 0o700
    })
  })
}

test "a link that stays inside the folder is kept" with scenarios {
  with_tool(() => {
    (target, kept) = each(("../rates", "../rates"), ("./north", "north"), (".//", "."))
    make_link("source/maps", "link", target)
    _ = publish_source()
    main_host().run_function(() => {
      expect file_details.link_target("store/current/maps/link") == kept.bytes
    })
  })
}

test "a folder that has other things in it isn't made into a store" with scenarios {
  with_tool(() => {
    write_file("home/letter", "")
    expect run_command("publish home source") == refusal(`"home" isn't empty, and isn't a store`)
    expect names_in("home") == ["letter"]
  })
}

test "a source that's missing, or that holds the store, is refused" with scenarios {
  with_tool(() => {
    expect run_command("publish store typo") == refusal(`"typo": no such file or folder`)
    expect run_command("publish source/store source")
      == refusal("the store can't be inside the folder that's published")
  })
}

test "a publish that fails leaves nothing behind" with scenarios {
  with_tool(() => {
    first = publish_source()
    main_host().run_function(() => file_details.make_pipe("source/pipe", 0o600))
    expect run_command("publish store source")
      == refusal(`"source/pipe": it's a pipe, a socket or a device that can't be used here`)
    expect names_in("store/versions") == [first] and names_in("store/.pinprune").is_empty()
  })
}

test "a link that may lead out of the folder is refused" with scenarios {
  with_tool(() => {
    make_link("source/maps", "up", "..")
    make_link("source/maps", "way", each("/here/source/rates", "../../secret", "up/../secret"))
    expect run_command("publish store source")
      == refusal(`"source/maps/way" is a link that may lead out of the folder`)
  })
}

const has_no_files = `"bare" has no files, so it takes --allow-empty to publish it`

test "a source of nothing but folders is refused, unless that's allowed" with scenarios {
  with_tool(() => {
    first = publish_source()
    deepest = system.any_path(each("bare", "bare/maps", "bare/maps/north"))
    main_host().run_function(() => io.make_folders(deepest))
    for store in ["store", "other"] {
      expect run_command("publish {store} bare") == refusal(has_no_files)
    }

    expect names_in("store/versions") == [first] and files_in("store/current") == files_in("source")
    expect not names_in(".").has("other")

    expect run_command("publish store bare --allow-empty").exit_code == 0
    expect names_in("store/current") == names_in("bare")
  })
}

test "a file of no bytes counts as a file, and so does a link" with scenarios {
  with_tool(() => {
    main_host().run_function(() => {
      for name in ["east", "north", "west"] { io.make_folders("bare/maps/{name}") }
    })

    if each(true, false) {
      write_file("bare/maps/north/blank", "")
    } else {
      make_link("bare/maps/north", "blank", each("nowhere", "."))
    }

    expect run_command("publish store bare").exit_code == 0
    expect names_in("store/current/maps/north") == ["blank"]
  })
}

test "a group that matters, and can't be given, is refused by name" with scenarios {
  with_tool(() => {
    name = each("source", "source/maps", "source/maps/north")
    set_group(system.any_path(name), 4, each(0o754, 0o745, 0o774))
    write_file("plain/rates", "1")
    stop_being_root()
    expect run_command("publish store plain").exit_code == 0
    before = names_in("store/versions")

    reason = "its group matters, and the copy can't be given that group"
    expect run_command("publish store source") == refusal("\"{name}\" can't be published: {reason}")
    expect names_in("store/versions") == before and files_in("store/current") == files_in("plain")
  })
}

test "a file is shared with the last version only if its bytes and mode are the same"
    with scenarios {
  with_tool(() => {
    long = "x".repeat(300_000)
    for name in ["same", "edited", "private"] { write_file("source/{name}", long + "a") }
    _ = publish_source()

    write_file("source/same", long + "a")
    write_file("source/edited", long + "b")
    main_host().run_function(() => file_details.chmod("source/private", 0o600))
    _ = publish_source()

    expect link_count("store/current/same") == 2 and link_count("source/same") == 1
    expect link_count("store/current/edited") == 1 and link_count("store/current/private") == 1
  })
}

test "a group that makes no difference needn't be given, and its files are still shared"
    with scenarios {
  with_tool(() => {
    set_group("source/rates", 4, 0o664)
    set_group("source/maps", 4, 0o775)
    stop_being_root()
    for _ in 0..2 { _ = publish_source() }
    expect link_count("store/current/rates") == 2
  })
}

test "a file that belongs to another publisher isn't shared" with scenarios {
  with_tool(() => {
    _ = publish_source()
    main_host().run_function(() => file_details.chown("store/current/rates", 1000, none))
    _ = publish_source()
    expect link_count("store/current/rates") == 1 and link_count("store/current/maps/north") == 2
  })
}

test "a name can change from a file to a folder or a link, and back" with scenarios {
  with_tool(() => {
    write_file("other/rates/euro", "1")
    write_file("other/maps", "hills")
    write_file("linked/north", "hills")
    make_link("linked", "maps", ".")
    make_link("linked", "rates", "north")
    for source in ["source", "other", "source", "linked", "source"] {
      expect run_command("publish store {source}").exit_code == 0
    }

    expect link_count("store/current/maps/north") == 1
  })
}

test "a file that can't have another link is copied" with scenarios {
  with_tool(() => {
    _ = publish_source()
    FileControl.link_in.answer_next(:failed(:invalid))
    _ = publish_source()
    expect link_count("store/current/maps/north") == 1 and link_count("store/current/rates") == 2
  })
}

test "an older version can be published again, though that gives its files more links"
    with scenarios {
  with_tool(() => {
    names = publish_hourly(["a", "a"])
    _ = tasks.sleep(1h)
    expect run_command("publish store store/versions/{names[0]}").exit_code == 0
    expect link_count("store/current/rates") == 3
  })
}

test "whatever fails during a publish, the old version or the new one is current" with scenarios {
  with_tool(() => {
    _ = publish_contents("old")
    write_source("new")
    result = simulate(() => run_command("publish store source"))

    // If the publish was killed before its last sync, this prune mustn't rely on what it did.
    expect run_command("prune store --max-age 0s").exit_code == 0
    lose_unsynced_changes()

    seen = check_store()
    expect seen == "new new\n" or (seen == "old old\n" and result.exit_code != 0)
    _ = publish_contents("next")
    expect check_store() == "next next\n"
  })
}

test "a first publish that's interrupted can be run again" with scenarios {
  with_tool(() => {
    write_file("source/rates", "hills")
    _ = simulate(() => run_command("publish store source"))
    _ = publish_contents("a")
    expect check_store() == "a a\n"
  })
}
