// shaderwatch: compiles only the shader variants that an edit can reach.
import children
import cli
import io
import sockets
import system
import unix
import ./active_text
import ./attempt { Attempt }
import ./builder
import ./compiler { CannotRun, Compiler }
import ./manifest { InvalidManifest }
import ./manifest_file
import ./recipe { Recipe }
import ./results
import ./schedule
import ./sources { Sources }
import ./store
import ./watches { Watches }

// Compiles only the shader variants that an edit can reach.
type Command =
  | watch(BuildOptions)       // compile what's out of date, and again after each save
  | build(BuildOptions)       // compile what's out of date, and exit
  | list(manifest: cli.File)  // print the variants' names
  | show(ShowOptions)         // print the text that a variant's compiler is given

data ShowOptions {
  manifest: cli.File,  // the list of shaders and their switches
  variant: Text,       // a name that `list` prints
  reuse: Bool,         // leave out the switches that it doesn't use
}

data BuildOptions {
  manifest: cli.File,  // the list of shaders and their switches
  compiler: cli.Setting,  // the compiler to run, after --
  arguments: List<Text>,  // its arguments: {in} is the source, {out} the result, {args} a shader's
  out: cli.File,  // where to install the results
  visible: cli.File?,  // the game's list of the variants on screen, which are compiled first
  jobs: Jobs?,  // how many compilers to run at once (default: one for each CPU)
  timeout: Timeout = 5m,  // the time limit for one compile
  settle: Settle = 50ms,  // how long files have to be left alone before a save counts as over
  poll: Bool,  // read the files four times a second, for a disk that doesn't report changes
  reuse: Bool,  // leave out unused switches, and compile each distinct text once
  keep: Megabytes?,  // with --reuse, megabytes for results that aren't installed (default: 256)
}

type Jobs = Int where it >= 1
type Megabytes = Int where it >= 0
type Settle = Duration where 0s <= it <= 1h
type Timeout = Duration where it > 0s

Command is cli.Cli
ShowOptions is cli.Cli { manifest as "MANIFEST", variant as "VARIANT" }

BuildOptions is cli.Cli {
  manifest as "MANIFEST"
  compiler as "COMPILER"
  arguments as "ARGUMENT"
  out as "-o --out FOLDER"
  visible as "--visible FILE"
  jobs as "-j --jobs N"
  keep as "--keep N"
}

// Every result is installed by the one function whose claim says when it may be.
claim never uses results.Results.install except [builder.Builder.conclude]

// A compiler's output is kept only by the one function whose claim says when it may be.
claim never uses results.Results.keep except [builder.Builder.end_compile]
claim never uses store.Store.keep except [results.Results.keep]
claim never uses builder.Builder.end_compile except [builder.Builder.wait]

// A job's folder is removed only by the attempt that has it.
claim never uses results.Job.remove except [Attempt.remove_folder]

// A compile that's stopped is marked as such, unless the watcher is exiting.
claim never uses children.Children.stop except [builder.Builder.stop, children.Children.stop_all]

// Every compile is started in its turn, and with the fingerprint of what it's given.
claim never uses builder.Builder.start_compile except [builder.Builder.start_compiles]
claim never uses Compiler.start except [builder.Builder.start_compile]

// A variant waits only for a compile that it starts, or for the attempt that has its fingerprint.
claim never uses schedule.Progress.start except [
  builder.Builder.start_compile,
  builder.Builder.regroup,
]

// No change is forgotten except by the function that marks the variants that it reaches, or before
// there are any.
claim never uses Sources.take_changed except [builder.Builder.take_changes, builder.await_manifest]

// No path loses its events unless it's watched again or polled.
claim never uses Watches.forget except [Watches.follow, Sources.poll_for_now]

// A reason to stop that's ready to print.
type Fatal { message: Text }

fn build(options: BuildOptions, keeps_watching: Bool) -> u8 {
  if options.keep is not none and not options.reuse {
    fail Fatal { message: "--keep needs --reuse" }
  }

  for placeholder in [`{in}`, `{out}`] {
    if not options.arguments.any(word => word.contains(placeholder)) {
      fail Fatal { message: "the compiler's arguments have to include {placeholder}" }
    }
  }

  settings = builder.Options {
    manifest_path: options.manifest.text(),
    visible_path: options.visible.map(file => "{file.text()}"),
    compiler: Compiler {
      program: options.compiler.text(),
      arguments: options.arguments,
      time_limit: options.timeout,
    },
    max_jobs: options.jobs else Process.cpus().size,
    settling_time: options.settle,
    keeps_watching,
    only_polls: options.poll,
    reuses: options.reuse,
    // No disk could reach a limit that overflows.
    max_kept_bytes: Int(options.keep else 256).checked_mul(1_000_000) else Int.max_value(),
  }

  if builder.run(settings, options.out.path()) { 0 } else { 1 }
}

fn list(manifest_path: Str) -> u8 {
  var files = Sources.new()
  for name, _ in manifest_file.read_first(edit files, manifest_path) { Console.print(name) }
  0
}

fn show(manifest_path: Str, variant: Str, omits_unused_switches: Bool) -> u8 {
  var files = Sources.new()
  variants = manifest_file.read_first(edit files, manifest_path)
  recipe = variants.get(variant) else fail Fatal { message: "there's no variant named {variant}" }
  text = active_text.expand(Recipe { ..recipe, omits_unused_switches }, edit files) catch reason {
    match reason {
      :mistake(message) => io.print_error(message)
      :being_saved(path) => io.print_error("{path} is still being written")
    }

    return 1
  }

  io.write_stdout(text.bytes)
  0
}

fn run(command: Command) -> u8 {
  match command {
    :watch(options) => build(options, keeps_watching: true)
    :build(options) => build(options, keeps_watching: false)
    :list(file) => list(file.text())
    :show(options) => show(options.manifest.text(), options.variant, options.reuse)
  }
}

fn run_and_report(command: Command) -> u8 {
  run(command) catch e {
    message = match e {
      Fatal(fatal) => fatal.message
      InvalidManifest(invalid) => invalid.message
      CannotRun(cannot) => cannot.message
      results.InUse(_) => "another shaderwatch is using the --out folder"
      builder.WouldReplaceSource(source) => "a result would replace the source {source.path}"
      io.Error(failure) => failure.unquoted()
    }

    io.report(2, "shaderwatch: {system.unquoted_line(message)}")
  }
}

fn main() -> u8 {
  command = cli.read<Command>("shaderwatch") catch e { return cli.report(e) }

  // A signal cancels the work, which then stops its compilers.
  (exit_code, received) =
    sockets.until_signal([:int, :term, :hup], 5s, () => run_and_report(command))
  if received is some(signal) { Signals.exit_with_signal(signal) }
  exit_code
}
