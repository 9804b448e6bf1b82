// Which branches a variant takes, and which conditions are refused as a guess.
import server/scenarios { CommandResult, read_file, write_file }
import ./helpers/project { run_on_shader, with_project }
import ./helpers/watcher { next_compiles, run_build }

test "a variant fails if it asks whether the compiler has a GL_ name" with scenarios {
  with_project(() => {
    source = "#version 460\n#ifdef GL_EXT_ray_query\nrays();\n#else\nplain();\n#endif\n"
    shown = run_on_shader("show m.txt a", source)
    expect shown.exit_code == 1 and shown.stdout == ""
    expect shown.stderr.contains("GL_EXT_ray_query")
  })
}

test "a variant fails if it uses the value of an undefined true" with scenarios {
  with_project(() => {
    source = "#define USE_FOG true\n#if USE_FOG\nfog();\n#endif\nlight();\n"
    expect run_on_shader(`build m.txt -o out -- cc {in} {out}`, source) == CommandResult {
      exit_code: 1,
      stdout: "failed a\nidle: 0 up to date, 1 failing\n",
      stderr: "a.frag:2: can't evaluate this condition: the compiler may define true, "
        + "so give it a `predefined` or an `undefined` line in the manifest\n",
    }
  })
}

test "a guard, and a condition or an operand that isn't reached, fail nothing" with scenarios {
  source = """
    #ifndef __COMMON_H__
    #define __COMMON_H__
    #if defined(RAYS) && (defined(GL_EXT_ray_query) || true)
    #ifdef GL_ES
    mobile();
    #endif
    #elif !defined(DEBUG_VIEW)
    plain();
    #elifdef GL_ES
    never();
    #endif
    #endif
    """
  with_project(() => {
    expect run_on_shader("show m.txt a", source, "switch RAYS")
      == CommandResult { stdout: "#define __COMMON_H__\nplain();\n" }
  })
}

test "the manifest says which macros the compiler has, and which it lacks" with scenarios {
  lines =
    "predefined GL_EXT_ray_query 1\npredefined true 1\nundefined GL_ES\nundefined __HLSL_VERSION"
  source = """
    #version 460
    #ifdef GL_EXT_ray_query
    rays();
    #else
    plain();
    #endif
    #ifndef GL_ES
    desktop();
    #endif
    #if GL_ES || __HLSL_VERSION >= 2021 || false
    other();
    #elif true
    fog();
    #endif
    #define GL_ES 1
    #if GL_ES
    later();
    #endif
    """
  with_project(() => {
    expect run_on_shader("show m.txt a", source, lines) == CommandResult {
      stdout: "#version 460\nrays();\ndesktop();\nfog();\n#define GL_ES 1\nlater();\n",
    }
  })
}

test "an undefined line answers for its own name alone" with scenarios {
  source =
    "#define HAS_RAYS defined(GL_EXT_ray_query)\n#if defined(GL_ES) || HAS_RAYS\nrays();\n#endif"
  with_project(() => {
    shown = run_on_shader("show m.txt a", source, "undefined GL_ES")
    expect shown.exit_code == 1 and shown.stdout == ""
    expect shown.stderr.contains("GL_EXT_ray_query")
  })
}

test "a condition follows C's rules for unsigned numbers" with scenarios {
  source = """
    #if ~0u > 0
    one
    #endif
    #if -1 < 0u
    no
    #elif 0u - 1 == 0xFFFFFFFFFFFFFFFFu
    two
    #endif
    #if (6 & ~4u) == 2 && -1 < 0 && (~0u >> 63) == 1
    three
    #endif
    #if (1 ? -1 : 0u) > 0
    four
    #endif
    """
  with_project(() => {
    expect run_on_shader("show m.txt a", source)
      == CommandResult { stdout: "one\ntwo\nthree\nfour\n" }
  })
}

test "a macro with arguments fails its variant, even where it's passed over" with scenarios {
  source = "#define AT_LEAST(n) (3 >= n)\n#if defined(NEW) && AT_LEAST(2)\nnew();\n#endif\n"
  with_project(() => {
    shown = run_on_shader("show m.txt a", source)
    expect shown.exit_code == 1 and shown.stdout == "" and shown.stderr.contains("AT_LEAST")
  })
}

test "a source from another system keeps its directives, and loses its #line" with scenarios {
  source = "\u{feff}// Top.\r\n#version 450\r\n#line 40\r\n#ifndef \\\r\nWET\r\ndry();\r\n"
    + "#elifndef FOG\r\n#include <x//y.h>\r\n#else\r\nfog();\r\n#endif\r\n"
  with_project(() => {
    write_file("inc/x/y.h", "one();\rtwo();\r")
    expect run_on_shader("show m.txt a+WET", source, "search inc\r\nswitch WET\r\n")
      == CommandResult { stdout: "#version 450\n#define WET 1\none();\ntwo();\n" }
  })
}

test "every file means the same with any line ending, and with a byte order mark" with scenarios {
  path = each("shaders.txt", "src/water.frag", "lib/light.h", "visible")
  mark = each("", "\u{feff}")
  ending = each("\n", "\r\n", "\r")
  with_project(() => {
    write_file("lib/light.h", "// One\n\n#if LOD == \\\n1\ntypo\n#endif\n")
    write_file("visible", "sky\nwater+FOG+LOD=0\n")
    text = read_file(path) else panic("it's in the project")
    write_file(path, "{mark}{text.replace("\n", ending)}")
    built = run_build("-j 1 --visible visible")
    expect built.stderr.starts_with("lib/light.h:5: unknown word\n")
    expect next_compiles() == [
      "sky",
      "FOG 1 LOD 0 fog water",
      "LOD 0 water",
      "LOD 1 typo waves water",
      "FOG 1 LOD 1 typo fog waves water",
    ]
  })
}

test "a single quote hides comments, but not one in a number or an include's name" with scenarios {
  source = [
    "#if 0\ndon't use data/*.bin\n#else\nfloat fog; /* it's thick */\n#endif",
    `int a = '\'/*'; // one`,
    "int b = 'x//y'; /* two */",
    "int c = 1'000; /* three\n#error never\n*/",
    "#include <ann's.h> // four",
    `say("it's"); // five`,
  ].join("\n")
  with_project(() => {
    write_file("ann's.h", "float ann;\n")
    expect run_on_shader("show m.txt a", source, "search .") == CommandResult {
      stdout: "float fog;\nint a = '\\'/*';\nint b = 'x//y';\nint c = 1'000;\nfloat ann;\n"
        + "say(\"it's\");\n",
    }
  })
}
