// Runs the compiler that the user supplied.
import exec
import io
import sha256
import ./results { Job }
import ./schedule { Fingerprint }

// In `arguments`, {in} stands for the file to compile, and {out} for the one to write. One that's
// just {args} stands for a shader's own, until `for_shader` has put those in.
pub data Compiler { program: Text, arguments: List<Text>, time_limit: Duration }

// The compiler didn't start, which is no fault of a shader's.
pub data CannotRun { message: Text }

pub const stop_options = exec.StopOptions { grace: 500ms }

// The rest of a flood of messages wouldn't help anyone.
const max_message_bytes = 64 << 10

// Returns the command for a shader whose own arguments are `words`.
pub fn Compiler.for_shader(self, words: [Text]) -> Compiler {
  claim result.program == @program
  claim if not @arguments.has(`{args}`) { result.arguments == @arguments + words }
  claim if @arguments.has(`{args}`) { result.arguments == spliced(@arguments, words) }

  // Nothing is lost, of the shader's words or of the command.
  claim every word in words { result.arguments.has(word) }
  claim every word in @arguments { word == `{args}` or result.arguments.has(word) }

  arguments = if @arguments.has(`{args}`) {
    @arguments.flat_map(argument => if argument == `{args}` { copy words } else { [argument] })
  } else {
    @arguments + words
  }

  Compiler { program: @program, arguments, time_limit: @time_limit }
}

// The command with `words` in the place of each {args}.
spec fn spliced(command: [Text], words: [Text]) -> [Text] {
  last = command.last() else return []
  spliced(command[..command.size - 1], words) + if last == `{args}` { words } else { [last] }
}

pub fn Compiler.fingerprint(self, file_name: Str, text: [u8]) -> Fingerprint {
  // No word can hold a zero byte, so different commands can't run together into the same bytes.
  var hash = sha256.Sha256.new()
  hash.add([file_name, @program, "{@arguments.size}", @arguments.join("\0"), ""].join("\0"))
  hash.digest_with(text)
}

pub fn Compiler.start(self, job: Job) -> exec.StartResult {
  options = exec.Start {
    output: :file(job.log_path(), :truncate),
    error: :same_as_output,
    // The compiler may be a script. Nothing that it started can still be writing once it has ended.
    group: :tree(1s),
  }

  exec.start(exec.any_program(@program, @arguments_for(job)), options)
}

fn Compiler.arguments_for(self, job: Job) -> List<Text> {
  // Each stays one argument, in its place, and only one with a placeholder is changed.
  claim result.size == @arguments.size
  claim every at, word in @arguments {
    result[at] == word or word.contains(`{in}`) or word.contains(`{out}`)
  }

  @arguments.map(word => filled_in(word, job))
}

// The input's own path may have {out} in it, which has to stay.
fn filled_in(word: Str, job: Job) -> Text {
  word.split_text(`{in}`).map(piece => piece.replace(`{out}`, job.output)).join(job.input)
}

// `failure` is none if there's a result to install. `messages` name the source by the path `input`.
pub data Outcome { failure: Text?, messages: Text, input: Text }

pub fn Compiler.outcome(self, job: Job, run: exec.RunResult) -> Outcome {
  // A compile succeeds if it exits with 0, leaves nothing running and has written a result.
  claim if succeeds {
    (result.failure is none)
      == (run.status is :exited(0) and run.complete and Job.secure_result returned true)
  }

  failure: Text? = match run.status {
    :exited(0) if not run.complete => "the compiler left a process running"
    :exited(0) => if job.secure_result() { none } else { "the compiler wrote no result" }
    :exited(code) => "the compiler exited with {code}"
    :killed(signal) => "the compiler was killed by signal {signal}"
    :timed_out => "the compiler took over {@time_limit}"
    :needs_terminal => "the compiler needed the terminal"
    :canceled | :too_large => "the compiler was stopped"
    :not_runnable => fail CannotRun { message: "can't run {@program}: it isn't a program" }
    :failed(reason) => fail CannotRun { message: "can't run {@program}: {reason}" }
  }

  Outcome { failure, messages: read_messages(job), input: job.input }
}

// The log is beside the compiler's input, so a script that tidies up may have removed it.
fn read_messages(job: Job) -> Text {
  log = io.open(job.log_path()) catch io.Error { reason: :missing, .. } { return "" }
  var start = List.filled(min(log.size(), max_message_bytes), u8(0))
  size = log.read_at(0, edit start)
  ending = if log.size() > size { "\n(the rest is left out)" } else { "" }
  start[..size].trim_end().utf8_lossy() + ending
}
