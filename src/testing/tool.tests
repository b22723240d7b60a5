// Runs the real main on a simulated machine.
import server/scenarios
import ../main as command

pub fn with_tool(scene: fn()) {
  scenarios.run(command.main, autostart: false, files: [("arrow", ".#.\n###\n.#.\n")], scene)
}
