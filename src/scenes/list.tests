// Listing the versions.
import server/scenarios { run_command }
import ../main { with_tool }
import ./helpers {
  Impostor, at_each_step, printed, publish_contents, publish_hourly, refusal, replace_and_prune,
}

test "list prints the versions, oldest first, and says which is current" with scenarios {
  with_tool(() => {
    expect run_command("list source") == refusal(`"source" isn't a store`)
    names = publish_hourly(["a", "b"])
    each(Impostor.all).plant("000001-20200101T000000Z", names[1])
    expect run_command("list store") == printed([names[0], "{names[1]} current"])
  })
}

test "a listing has the current version, at whichever step that's replaced and pruned"
    with scenarios {
  with_tool(() => {
    _ = publish_contents("old")
    (listing, _) = at_each_step(40, () => run_command("list store"), _ => replace_and_prune())

    expect listing.exit_code == 0 and listing.stdout.ends_with(" current\n")
  })
}
