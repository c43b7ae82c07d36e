// The simulated machine on which the tests in scenes/ run the real main. That folder has a file for
// each subject, and what they share is in scenes/helpers.tests.
import system
import tasks
import server/scenarios

// Stands in for a long report. It reads one file of its version, and an hour later another, or
// with --quick, a second later.
fn slow_report() -> u8 {
  folder = system.any_path(Env.get("PINPRUNE_DATA") else panic("a reader is given its folder"))
  {
    rates = io.read_text("{folder}/rates")
    _ = tasks.sleep(if Env.args().is_empty() { 1h } else { 1s })
    Console.print("{rates} {io.read_text("{folder}/maps/north")}")
  } catch e {
    return io.report(1, "report: {e}")
  }

  0
}

fn other_program(name: Str) -> u8 {
  if name == "/proc/self/exe" { keeper.run() } else { slow_report() }
}

// Runs a test's commands on a machine that has a folder to publish, named source.
pub fn with_tool(scene: fn()) {
  files: [(Str, [u8])] = [("source/rates", "1"), ("source/maps/north", "hills")]
  scenarios.run(
    main,
    autostart: false,
    files: files,
    other_programs: name => other_program(name),
    scene,
  )
}
