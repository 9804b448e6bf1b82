// The commands and their exit codes. Each of the watcher's rules has a file of tests in scenes/.
import server/scenarios { CommandResult, read_file, run_command, wait, write_file }
import ./scenes/helpers/project { with_project }
import ./scenes/helpers/watcher { run_build, start_build }

test "list names the variants, and show prints one's text" with scenarios {
  with_project(() => {
    expect run_command("list shaders.txt") == CommandResult {
      stdout: "water+LOD=0\nwater+LOD=1\nwater+FOG+LOD=0\nwater+FOG+LOD=1\nsky\n",
    }

    expect run_command("show shaders.txt water+FOG+LOD=0")
      == CommandResult { stdout: "#define FOG 1\n#define LOD 0\nlight\nfog\nwater\n" }
  })
}

test "a mistake in a shader exits with 1, and one in the setup with 2" with scenarios {
  with_project(() => {
    write_file("lib/light.h", "#include <lamp.h>")
    expect run_command("show shaders.txt sky")
      == CommandResult { exit_code: 1, stderr: "lib/light.h:1: can't find lamp.h\n" }
    expect run_command("show shaders.txt sea")
      == CommandResult { exit_code: 2, stderr: "shaderwatch: there's no variant named sea\n" }
    expect run_command("list nowhere")
      == CommandResult { exit_code: 2, stderr: "shaderwatch: nowhere: no such file\n" }
  })
}

test "build compiles and installs every variant" with scenarios {
  with_project(() => {
    built = run_build()
    expect built.exit_code == 0 and built.stderr == "" and built.stdout.count("installed ") == 5
    expect built.stdout.ends_with("idle: 5 up to date, 0 failing\n")
    expect read_file("out/sky") == "light sky"
    expect read_file("out/water+FOG+LOD=1") == "FOG 1 LOD 1 light fog waves water"
  })
}

test "a compiler that can't be used stops the build" with scenarios {
  with_project(() => {
    expect run_command(`build shaders.txt -o out -- cc {in}`).stderr
      == "shaderwatch: the compiler's arguments have to include \{out}\n"
    Exec.only_scripts = true
    expect run_build() == CommandResult {
      exit_code: 2,
      stderr: "shaderwatch: can't run cc: no such file or folder\n",
    }
  })
}

test "only one watcher at a time uses a folder" with scenarios {
  with_project(() => {
    first = start_build()
    wait(500ms)
    expect run_build() == CommandResult {
      exit_code: 2,
      stderr: "shaderwatch: another shaderwatch is using the --out folder\n",
    }

    expect first.wait_for_exit(1m) == 0
  })
}

test "as many compilers run at once as --jobs says" with scenarios {
  jobs = each(1..=5)
  with_project(() => {
    _ = start_build("-j {jobs}")
    wait(500ms)
    expect read_file("compiled")?.lines().size == jobs
  })
}
