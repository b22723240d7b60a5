// Runs the real main on a simulated machine, and has what the main*.tests files share.
import server/scenarios { CommandResult }
import ../main as command

pub fn with_tool(scene: fn()) {
  scenarios.run(command.main, autostart: false, files: [("arrow", ".#.\n###\n.#.\n")], scene)
}

pub fn refusal(message: Str) -> CommandResult {
  CommandResult { exit_code: 2, stderr: "waterfall: {message}\n" }
}

// What --csv prints: a list with these lines, and any report of skips.
pub fn listing(lines: [Str], skips: Str = "") -> CommandResult {
  CommandResult { stdout: "tick,event,valve\n" + lines.join("\n") + "\n", stderr: skips }
}

// A sketch of 128 rows, whose last two are too close for the first valve.
pub const tall = "#.\n" + ".\n".repeat(125) + "#.\n##\n"
