// Starts and stops the built server. A script begins in an empty folder, with the program's path in
// PROGRAM, a free port in PORT, and its address in URL.
import exec
import settings

// A cell's token is its name and then `token_ending`.
pub const cell_names: [Literal; 8] = ["a", "b", "c", "d", "e", "f", "g", "h"]
pub const token_ending: Literal = "-0123456789abcdef"

// Returns once the server says that it's ready.
pub fn start(variables: [exec.EnvVar] = [], log: exec.Stdio = :inherit) -> exec.Child {
  program = settings.program("PROGRAM") else panic("PROGRAM isn't set")
  var listed: Setting = "a:a{token_ending}"
  for name in cell_names[1..] { listed = "{listed},{name}:{name}{token_ending}" }
  options = exec.Start {
    output: :pipe,
    error: log,
    settings: [exec.EnvVar { name: "CELL_TOKENS", value: listed }] + variables,
    overrides: exec.any_environment(),
  }

  :started(running) = exec.start(program, options) else panic("the server didn't start")
  if Exec.stream(running, :output)?.next() is none { panic("the server didn't start") }
  running
}

pub fn stop(running: exec.Child) {
  if exec.stop(running, :term, 30s) is not :exited(0) { panic("the server didn't stop cleanly") }
}

pub fn kill(running: exec.Child) { _ = exec.stop(running, :kill, 0s) }

// Runs `load` on a server with this memory limit. Its data is in a new folder, which is named
// after `name` and the limit.
pub fn with_memory<E>(memory: Setting, name: Setting, workers: Setting = "4", load: fn() fails E) {
  variables = [
    exec.EnvVar { name: "STET_MEMORY", value: memory },
    exec.EnvVar { name: "DATA", value: "{name}-{memory}" },
    exec.EnvVar { name: "WORKERS", value: workers },
  ]

  running = start(variables, log: :default)
  load()
  stop(running)
}
