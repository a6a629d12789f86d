// Runs the real main on a simulated machine, for each command's tests in commands/.
import server/scenarios { CommandResult }

pub const first_network = """
  # far is a neighbor of hill-2, but doesn't block it.
  antenna hill-1 hill 1-4 locked 2
  antenna hill-2 hill 1-3
  antenna mill-1 mill 1-2,6
  antenna far far 9
  apart hill-1 hill-2 2
  apart hill-1 mill-1 3
  apart hill-2 far 1
  """

pub const first_plan = """
  channel hill-1 2
  blocked hill-2 by hill-1=2
  channel mill-1 6
  channel far 9
  revisit hill: hill-2 has no channel
  end

  """

pub fn with_tool(scene: fn()) {
  scenarios.run(main, autostart: false, files: [("net", first_network)], scene)
}

// `out` has an earlier work order.
pub fn with_rollout(network: Str, old_file: Str, new_file: Str, scene: fn()) {
  files = [("net", network), ("old", old_file), ("new", new_file), ("out", "end\n")]
  scenarios.run(main, autostart: false, files: files.map(x => (x.0, x.1.bytes)), scene)
}

const five_sites = """
  antenna hill-1 hill 1-9
  antenna town-1 town 1-9
  antenna farm-1 farm 1-9
  antenna mill-1 mill 1-9
  antenna pier-1 pier 1-9
  apart hill-1 town-1 1
  apart hill-1 farm-1 1
  apart farm-1 mill-1 1
  apart pier-1 town-1 1
  """

// The hill and the town swap. The pier waits for the town, the hill for the farm, and that for the
// mill.
pub fn with_five_sites(scene: fn()) {
  with_rollout(
    five_sites,
    "channel hill-1 1\nchannel town-1 2\nchannel farm-1 2\nchannel mill-1 3\nend\n",
    "channel hill-1 2\nchannel town-1 1\nchannel farm-1 3\nchannel mill-1 4\nchannel pier-1 2\nend\n",
    scene,
  )
}

pub fn refusal(exit_code: u8, message: Str) -> CommandResult {
  CommandResult { exit_code, stderr: "towers: {message}\n" }
}
