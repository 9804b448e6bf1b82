// Compares a watcher of the three shaders that share compiles with a model.
import sim
import server/scenarios { read_file, wait, write_file }
import ./helpers/project { with_project }
import ./helpers/trio { watch_trio }
import ./helpers/watcher { Gap, Setup, Watcher, has_work_files, next_compiles }

type Member = a | b | c

fn Member.result(self) -> Text {
  read_file("out/{@name}") else panic("a result is never removed")
}

// `text` is what the fake compiler is given.
table Wording | source: Str          | text: Str? {
  a           | "a"                  | "a"
  b           | "b"                  | "b"
  red         | "red"                | "red"
  also_red    | "#if 1\nred\n#endif" | "red"
  blue        | "blue"               | "blue"
  typo        | "typo"               | "typo"
  broken      | "#if 0"              | none
}

type Move = save(Member, Member?, Wording) | list_or_unlist(Member) | look_at(Member) | restart

type Trio {
  watcher: Watcher,
  texts: List<Text?> = ["a", "b", "c"],
  listed: List<Member> = [:a, :b, :c],
  on_screen: List<Member> = [],
}

fn Trio.carry_out(edit self, move: Move) {
  match move {
    :save(first, second, wording) => for shader in [first, second else first] {
      write_file("{shader.name}/s", wording.source)
      @texts[Int(shader)] = wording.text
    }
    :list_or_unlist(shader) => {
      @listed = Member.all.filter(other => @listed.has(other) != (other == shader))
      write_file("shaders.txt", @listed.map(one => "shader {one.name} {one.name}/s").join("\n"))
    }
    :look_at(shader) => {
      @on_screen = [shader]
      write_file("visible", shader.name)
    }
    :restart => {
      @watcher.kill()
      @watcher.start_again()
    }
  }
}

fn Trio.text(self, shader: Member) -> Text? {
  if @listed.has(shader) { @texts[Int(shader)] } else { none }
}

fn Trio.working_text(self, shader: Member) -> Text? {
  if @text(shader) == "typo" { none } else { @text(shader) }
}

fn Trio.expect_idle(self) {
  working = @listed.filter(shader => @working_text(shader) is not none)
  for shader in working { expect shader.result() == @text(shader) }
  failing = @listed.size - working.size
  expect @watcher.stdout().ends_with("idle: {working.size} up to date, {failing} failing\n")
  expect not has_work_files()
}

type Moves = List<Move> where it.size <= 16

test "after each move, just the texts without an outcome are compiled, once each" (
  moves: Moves,
  keeps: Bool,
) with scenarios {
  options = if keeps { "-j 1" } else { "-j 1 --keep 0" }
  with_project(() => {
    var trial = Trio { watcher: watch_trio(options) }
    var reusable = List<Text>(), failed = List<Member>()
    for move in moves {
      before = Member.all.map(shader => shader.result())
      reusable = if keeps { reusable + before } else { before }
      trial.carry_out(move)
      failed.retain(shader => {
        move != :restart and trial.listed.has(shader) and trial.working_text(shader) is none
      })

      var expected = List<Text>()
      for text in (trial.on_screen + Member.all).filter_map(shader => trial.text(shader)) {
        is_known = if text == "typo" { not failed.is_empty() } else { reusable.has(text) }
        if not is_known { expected.push_unique(text) }
      }

      expect next_compiles() == expected
      trial.expect_idle()
      for at, shader in Member.all {
        expect shader.result() == (trial.working_text(shader) else before[at])
        if trial.text(shader) == "typo" { failed.push_unique(shader) }
      }
    }
  })
}

type TimedMoves = List<(Move, Gap)> where it.size <= 16

test "whatever is saved and when, results are current, and none is compiled again" (
  moves: TimedMoves,
  setup: Setup,
  keeps: Bool,
) with scenarios {
  // A copy can be renamed at any moment, and no watcher can keep it out if a save lands meanwhile.
  sim.set_max_delay(0ms)
  words = if keeps { "{setup.words}" } else { "{setup.words} --keep 0" }
  with_project(() => {
    var trial = Trio { watcher: watch_trio(words) }, installed = Set<Text>()
    for (move, gap) in moves + [(Move.look_at(:a), Gap.long)] {
      before = Member.all.map(shader => shader.result())
      installed.extend(before)
      logged = read_file("compiled")?.size else 0  // Removing it could fail a running compiler.
      trial.carry_out(move)
      wait(gap.time)
      for at, shader in Member.all {
        expect shader.result() == before[at] or shader.result() == trial.working_text(shader)
      }

      compiled = (read_file("compiled") else "")[logged..].lines().map(line => "{line}")
      expect Set.of(compiled).size == compiled.size
      if keeps { expect not compiled.any(text => installed.has(text)) }
      if gap == :long { trial.expect_idle() }
    }
  })
}
