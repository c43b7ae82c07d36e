// What root leaves in another user's store.
import file_details
import io
import server/scenarios { main_host, run_command }
import ../main { with_tool }
import ./helpers {
  add_hold, names_in, publish_contents, publish_hourly, publish_source, stop_being_root,
}

// Returns the folders whose contents the store's owner can't remove, since they're another user's.
fn foreign_folders() -> List<Text> {
  main_host().run_function(() => {
    top = io.Folder.open_to_read("store")
    top.walk(enter: _ => true).map(entry => copy entry.name).filter(name => {
      file_details.metadata_in(top, name) is some(details)
        and details.kind is :folder
        and details.user != 1000
        and not (name.starts_with(".pinprune/") and top.list_names(name).is_empty())
    })
  })
}

test "whatever fails while root works in another user's store, that user can carry on"
    with scenarios {
  with_tool(() => {
    stop_being_root()
    _ = publish_hourly(["a", "b"])
    command = each("hold store 1 audit", "rollback store 1", "remove store 2")
    if command.starts_with("remove") {
      _ = publish_source()
      main_host().run_function(() => io.remove("store/history.json"))  // So that root writes it.
    }

    main_host().edit_disk(disk => { disk.user = 0 })
    _ = simulate(() => run_command(command))
    expect foreign_folders().is_empty()

    main_host().edit_disk(disk => { disk.user = 1000 })
    add_hold("1 audit")
    expect run_command("release store audit").exit_code == 0
    name = publish_contents("c")
    expect run_command("prune store --max-age 0s").exit_code == 0
    expect names_in("store/versions") == [name]
  })
}
