// Starts the server for a test, on a simulated network, disk and clock.
import settings
import system
import tasks
import server/scenarios
import ./main as real { serve }
import ./rankings

pub const cell_tokens = "CELL_TOKENS=north:north-0123456789abcdef,south:south-0123456789abcdef,"
  + "east:east-0123456789abcdef,dock:dock-0123456789abcdef"

pub fn with_server(variables: [Str] = [], files: [(Str, [u8])] = [], scenario: fn()) {
  run(real.main, variables, files, scenario)
}

// Every job takes this long, so a backlog lasts, and the server can be killed while a scene waits.
pub fn with_slow_jobs(
  time: Duration,
  variables: [Str] = [],
  files: [(Str, [u8])] = [],
  scenario: fn(),
) {
  job_time = "JOB_MS={time.ms()}"
  run(main, [job_time[..]] + variables, files, scenario)
}

// A simulation has no memory limit, so MEMORY stands in for it.
fn main() {
  job_ms = settings.int("JOB_MS", 0) else panic("`with_slow_jobs` sets it")
  serve(settings.int("MEMORY", 1, 1 << 40) else system.no_limit, scene => {
    _ = tasks.sleep(Duration.from_ms(job_ms))
    rankings.rank(scene)
  })
}

// A test that scores in its own way passes its own `program`. A restart only gets new background
// tasks if that function is named `main`.
pub fn run(
  program: concurrent fn() -> u8,
  variables: [Str] = [],
  files: [(Str, [u8])] = [],
  scenario: fn(),
) {
  scenarios.run(program, settings: [cell_tokens[..]] + variables, files: files, scenario)
}
