// Runs `watch` and `build` on the project, and finds out what they've done.
import server/scenarios {
  CommandResult, HostProcess, main_host, read_file, remove_file, run_command, start_command, wait,
}

// The end of a command line, for the usual one of the project's fake compilers.
const cc = `cc {in} {out}`

fn command_line(verb: Str, options: Str, compiler: Str = cc) -> Text {
  "{verb} shaders.txt -o out {options} -- {compiler}"
}

pub fn run_build(options: Str = "-j 2", compiler: Str = cc) -> CommandResult {
  run_command(command_line("build", options, compiler))
}

pub fn build_reusing(options: Str = "") -> CommandResult { run_build("--reuse -j 1 {options}") }

// A `watch` or a `build` that runs beside the test.
pub type Watcher { command: Text, process: HostProcess }

pub fn Watcher.start(options: Str = "", compiler: Str = cc, verb: Str = "watch") -> Watcher {
  command = command_line(verb, options, compiler)
  Watcher { command, process: start_command(command) }
}

pub fn Watcher.kill(self) {
  @process.signal(:kill)
  expect @wait_for_exit(1s) == 128 + 9
}

pub fn Watcher.terminate(self, time_limit: Duration = 2s) {
  @process.signal(:term)
  expect @wait_for_exit(time_limit) == 128 + 15
}

// Runs the same command, once the last run has been killed or terminated.
pub fn Watcher.start_again(edit self) { @process = start_command(@command) }

pub fn Watcher.wait_for_exit(self, time_limit: Duration) -> Int? {
  @process.wait_for_exit(time_limit)
}

pub fn Watcher.stdout(self) -> Text { @process.stdout() }

pub fn Watcher.stderr(self) -> Text { @process.stderr() }

pub fn start_build(options: Str = "-j 2") -> Watcher { Watcher.start(options, verb: "build") }

// Starts a watcher, and lets it build everything.
pub fn start_watching(options: Str = "-j 2") -> Watcher {
  watcher = Watcher.start(options)
  _ = next_compiles()
  watcher
}

// The options that a watcher is started with.
pub table Setup | words: Str {
  serial        | "-j 1"
  parallel      | "-j 2"
  polling       | "-j 2 --poll"
}

// How long a test lets the watcher run between two steps. A compile takes a second.
pub table Gap | time: Duration {
  instant     | 5ms
  brief       | 300ms
  close       | 1050ms
  long        | 5s
}

// Lets the watcher finish, and returns the texts that were compiled since the last call.
pub fn next_compiles() -> List<Text> {
  wait(10s)
  compiled = read_file("compiled") else ""
  remove_file("compiled")
  compiled.lines().map(line => "{line}")
}

pub fn has_work_files() -> Bool {
  main_host().edit_disk(disk => disk.files.keys()).any(path => path.contains(".shaderwatch/work/"))
}

pub fn kept_files() -> List<Text> {
  main_host().edit_disk(disk => disk.files.keys()).filter(path => path.contains("/kept/"))
}
