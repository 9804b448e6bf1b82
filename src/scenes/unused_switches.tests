// With --reuse, a switch is left out only if the compiler can't come upon it.
import server/scenarios { CommandResult, read_file, run_command, write_file }
import ./helpers/project { run_on_shader, with_project }
import ./helpers/watcher { next_compiles }
import ./arguments { build_hlsl, list_shaders }

test "show --reuse defines only the switches that the active text names" with scenarios {
  lines = "switch FOG\nswitch QUALITY 1 2\nswitch DEBUG\nswitch TAPS 4 16\nswitch WET"
  source = """
    #version 450
    #include "taps.h"
    #ifdef FOG
    fog(FOG_COLOR); // DEBUG
    #else
    debug(DEBUG);
    #endif
    #if QUALITY > 1
    waves(2*QUALITY);
    #endif
    #undef WET
    """
  with_project(() => {
    write_file("taps.h", "#define COUNT (TAPS+1)\n")
    expect run_on_shader("show --reuse m.txt a+FOG+QUALITY=2+DEBUG+TAPS=4+WET", source, lines)
      == CommandResult {
        stdout: "#version 450\n#define QUALITY 2\n#define TAPS 4\n#define WET 1\n"
          + "#define COUNT (TAPS+1)\nfog(FOG_COLOR);\nwaves(2*QUALITY);\n#undef WET\n",
      }
  })
}

test "show --reuse defines the switches that a value names, or that ## can spell" with scenarios {
  lines = "predefined LEVEL QUALITY\nswitch FAST\nswitch MODE FAST SLOW\nswitch USE_FOG\n"
    + "switch USE_SKIN\nswitch LIGHT2\nswitch QUALITY 3\nswitch STYLE USE_SKIN"
  source = "#define JOIN(a, b) a##b\n#define ON(a, b) JOIN(a, b)\n"
    + "int n = ON(USE_, FOG) + ON(LIGHT, __LINE__) + MODE + LEVEL;\n"
  variant = "a+FAST+MODE=FAST+USE_FOG+USE_SKIN+LIGHT2+QUALITY=3+STYLE=USE_SKIN"
  with_project(() => {
    expect run_on_shader("show --reuse m.txt {variant}", source, lines) == CommandResult {
      stdout: "#define FAST 1\n#define MODE FAST\n#define USE_FOG 1\n#define LIGHT2 1\n"
        + "#define QUALITY 3\n{source}",
    }
  })
}

test "show --reuse defines each switch that its own shader's arguments name" with scenarios {
  lines = """
    arguments --define-macro=LEVEL=QUALITY -Wp,-DSTEPS=TAPS
    arguments -DSPARE=WET -DLIMIT=FOG_MAX
    switch QUALITY 1 2
    switch TAPS 4 16
    switch WET
    switch FOG
    switch DEBUG
    shader b a.frag
    arguments -DLEVEL=DEBUG
    """
  source = "int q = LEVEL + STEPS + LIMIT;\n"
  with_project(() => {
    expect run_on_shader("show --reuse m.txt a+QUALITY=2+TAPS=4+WET+FOG+DEBUG", source, lines)
      == CommandResult { stdout: "#define QUALITY 2\n#define TAPS 4\n#define WET 1\n{source}" }
  })
}

test "--reuse leaves in a switch that a shader's -D names, used or not" with scenarios {
  with_project(() => {
    list_shaders("shader a a\narguments -Da=LOD -Db=FOG\nswitch LOD 1 2\nswitch FOG\nswitch WET")
    text = "#define LOD 2\n#define FOG 1\na"
    expect run_command("show --reuse shaders.txt a+LOD=2+FOG+WET").stdout == "{text}\n"
    expect build_hlsl(options: "--reuse").exit_code == 0
    expect next_compiles().count(line => line.starts_with("#define LOD")) == 4
    expect read_file("out/a+LOD=2+FOG+WET") == "{text}[-Da=LOD][-Db=FOG]"
  })
}

test "--reuse leaves in a switch however an argument spells its macro" with scenarios {
  word = each("--define-macro=a=QUALITY", "-Wp,-Da=QUALITY")
  with_project(() => {
    list_shaders("shader a a\narguments {word}\nswitch QUALITY 1 2")
    expect build_hlsl(options: "--reuse").exit_code == 0
    for level in 1..=2 {
      expect read_file("out/a+QUALITY={level}") == "#define QUALITY {level}\na[{word}]"
    }
  })
}
