// shaderwatch: compiles only the shader variants that an edit can reach.
import cli
import io
import system
import ./manifest { InvalidManifest, Manifest }
import ./sources { Sources }

// Compiles only the shader variants that an edit can reach.
type Command =
  | list(manifest: cli.File)                 // print the variants' names
  | show(manifest: cli.File, variant: Text)  // print the text that a variant's compiler is given

Command is cli.Cli

// A reason to stop that's ready to print.
type Fatal { message: Text }

fn read_manifest(edit files: Sources, path: Str) -> Manifest {
  files.manifest(path) else fail Fatal { message: "{path} is still being written" }
}

fn list(manifest_path: Str) -> u8 {
  var files = Sources.new()
  for name, _ in read_manifest(edit files, manifest_path) { Console.print(name) }
  0
}

fn show(manifest_path: Str, variant: Str) -> u8 {
  var files = Sources.new()
  variants = read_manifest(edit files, manifest_path)
  recipe = variants.get(variant) else fail Fatal { message: "there's no variant named {variant}" }
  text = files.expand(recipe) catch reason {
    match reason {
      :mistake(message) => io.print_error(message)
      :being_saved(path) => io.print_error("{path} is still being written")
    }

    return 1
  }

  io.write_stdout(text)
  0
}

fn run(command: Command) -> u8 {
  match command {
    :list(file) => list(file.text())
    :show(file, variant) => show(file.text(), variant)
  }
}

fn main() -> u8 {
  command = cli.read<Command>("shaderwatch") catch e { return cli.report(e) }
  run(command) catch e {
    message = match e {
      Fatal(fatal) => fatal.message
      InvalidManifest(invalid) => invalid.message
      io.Error(failure) => failure.unquoted()
    }

    io.report(2, "shaderwatch: {system.unquoted_line(message)}")
  }
}
