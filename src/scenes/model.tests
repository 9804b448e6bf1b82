// Compares a watcher with a model of a small project, through saves, visible lists and restarts.
import sim
import server/scenarios { read_file, remove_file, wait, write_file }
import ./helpers/project { with_project }
import ./helpers/watcher { Gap, Setup, Watcher, next_compiles }

type Word = red | blue | typo

// Each one's text begins with its `mark`.
pub table ModelVariant | file: Str | mark: Str {
  plain                | "s"       | "plain"
  fancy                | "s+FANCY" | "FANCY 1"
  other                | "t"       | "other"
}

pub table Listing | text: Str {
  full            | "search mods\nsearch lib\nshader t t\nshader s s\nswitch FANCY"
  without_fancy   | "search mods\nsearch lib\nshader s s\nshader t t"
  lib_first       | "search lib\nsearch mods\nshader s s\nswitch FANCY\nshader t t"
  invalid         | "shader"
}

type Revision =
  | plain_branch(Word)
  | fancy_branch(Word)
  | header(Word)
  | hiding_header(Word?)
  | unused_branch(Word)
  | half_an_if(is_there: Bool)
  | manifest(Listing)

type Step =
  | save(Revision)
  | look_at(first: ModelVariant, second: ModelVariant?)
  | restart(is_killed: Bool, meanwhile: Revision?)

// `listing` is the last valid one.
type Model {
  plain: Word = :red,
  fancy: Word = :red,
  header: Word = :red,
  hiding: Word? = none,
  unused: List<Word> = [],
  has_half_an_if: Bool = false,
  listing: Listing = :full,
  on_screen: List<ModelVariant> = [],
}

// Writes only the file that the save is about, so that no other event can make up for a missed one.
fn Model.save(edit self, save: Revision) {
  match save {
    :plain_branch(word) => @plain = word
    :fancy_branch(word) => @fancy = word
    :header(word) => @header = word
    :hiding_header(word) => @hiding = word
    :unused_branch(word) => @unused.push(word)
    :half_an_if(is_there) => @has_half_an_if = is_there
    :manifest(listing) => if listing != :invalid { @listing = listing }
  }

  match save {
    :header(word) => write_file("lib/h", word.name)
    :hiding_header(some(word)) => write_file("mods/h", word.name)
    :hiding_header(none) => remove_file("mods/h")
    :manifest(listing) => write_file("shaders.txt", listing.text)
    :plain_branch(_) | :fancy_branch(_) | :unused_branch(_) | :half_an_if(_) => {
      half = if @has_half_an_if { "\n#if A" } else { "" }
      unused = @unused.map(word => word.name).join("\n") + half
      fancy = "{@fancy.name}\n#include <h>"
      write_file("s", "#if 0\n{unused}\n#elif FANCY\n{fancy}\n#else\nplain {@plain.name}\n#endif")
    }
  }
}

// What the fake compiler makes of the variant, or would if it had no typo. It's none for one that
// isn't in the manifest. Half an #if doesn't change it, and so mustn't lead to another compile.
fn Model.text(self, variant: ModelVariant) -> Text? {
  header = if @listing == :lib_first { @header } else { @hiding else @header }
  match variant {
    :plain => "plain {@plain.name}"
    :fancy if @listing == :without_fancy => none
    :fancy => "FANCY 1 {@fancy.name} {header.name}"
    :other => "other {header.name}"
  }
}

fn Model.buildable_text(self, variant: ModelVariant) -> Text? {
  if @has_half_an_if and variant != :other { none } else { @text(variant) }
}

fn Model.working_text(self, variant: ModelVariant) -> Text? {
  text = try @buildable_text(variant)
  if text.contains("typo") { none } else { text }
}

fn Model.idle_line(self) -> Text {
  listed = ModelVariant.all.count(variant => @text(variant) is not none)
  working = ModelVariant.all.count(variant => @working_text(variant) is not none)
  "idle: {working} up to date, {listed - working} failing\n"
}

fn ModelVariant.result(self) -> Text? { read_file("out/{@file}") }

// A watcher, and the model of the project that it watches.
type Trial { model: Model, watcher: Watcher }

fn Trial.start(options: Str) -> Trial {
  var model = Model {}
  for save in [Revision.manifest(:full), :header(:red), :plain_branch(:red)] { model.save(save) }
  write_file("t", "other\n#include <h>")
  watcher = Watcher.start("{options} --visible visible")
  expect next_compiles().sorted() == ["FANCY 1 red red", "other red", "plain red"]
  Trial { model, watcher }
}

fn Trial.carry_out(edit self, step: Step) {
  match step {
    :save(save) => @model.save(save)
    :look_at(first, second) => {
      @model.on_screen = [first, second else first]
      write_file("visible", @model.on_screen.map(variant => variant.file).join("\n"))
    }
    :restart(is_killed, meanwhile) => {
      if is_killed { @watcher.kill() } else { @watcher.terminate() }
      if meanwhile is some(save) { @model.save(save) }

      // An invalid manifest would stop the start.
      @model.save(:manifest(@model.listing))
      @watcher.start_again()
    }
  }
}

type Steps = List<Step> where it.size <= 12

test "after each step, exactly what it reached is compiled, on screen first" (steps: Steps)
    with scenarios {
  with_project(() => {
    var trial = Trial.start("-j 1")
    var installed = ModelVariant.all.map(variant => trial.model.text(variant))
    var failed: List<Text?> = [none, none, none]
    for step in steps {
      trial.carry_out(step)
      model = trial.model
      if step is :restart(_, _) { failed = [none, none, none] }

      var urgent = List<Text>(), others = List<Text>()
      for variant in model.on_screen + ModelVariant.all {
        at = Int(variant)
        text = model.buildable_text(variant) else continue
        if failed[at] == text { continue }
        failed[at] = none
        if installed[at] == text { continue }
        if model.on_screen.has(variant) { urgent.push(text) } else { others.push(text) }
        if text.contains("typo") { failed[at] = text } else { installed[at] = text }
      }

      compiled = next_compiles()
      expect compiled.first_items(urgent.size) == urgent
      expect compiled[urgent.size..].sorted() == others.sorted()
      expect ModelVariant.all.map(variant => variant.result()) == installed
      expect trial.watcher.stdout().ends_with(model.idle_line())
    }
  })
}

// Lets time pass with no saves. A result may only change to that of the current text.
fn Model.watch_results(self, time: Duration) {
  before = ModelVariant.all.map(variant => variant.result())
  wait(time)
  for at, variant in ModelVariant.all {
    now = variant.result()
    expect now == before[at] or (now is not none and now == @working_text(variant))
  }
}

type Session = List<(Step, Gap)> where it.size <= 12

test "whatever is saved and when, results follow a model" (session: Session, setup: Setup)
    with scenarios {
  // Polls let a compile end at any moment. If a rename took time, a save could land between the
  // last check and the rename, and no watcher can keep that result out.
  if setup == :polling { sim.set_max_delay(0ms) }
  with_project(() => {
    var trial = Trial.start(setup.words)

    // The most and the fewest times that each variant may be compiled.
    var most = [0, 0, 0], fewest = [0, 0, 0]
    var settled = ModelVariant.all.map(variant => trial.model.text(variant))

    // The last step saves nothing, and lets the watcher finish.
    for (step, gap) in session + [(Step.look_at(:plain, none), Gap.long)] {
      // The last valid manifest is only in force if it was there for long enough to be read.
      if step == :save(:manifest(:invalid)) { trial.model.watch_results(Gap.close.time) }
      before = copy trial.model
      trial.carry_out(step)
      model = trial.model
      for at, variant in ModelVariant.all {
        if model.text(variant) != before.text(variant) or step is :restart(_, _) { most[at] += 1 }
      }

      model.watch_results(gap.time)
      if gap != :long { continue }
      compiled = (read_file("compiled") else "").lines().map(line => "{line}")
      for at, variant in ModelVariant.all {
        text = model.buildable_text(variant) else continue
        expect text == settled[at] or compiled.has(text)
        if model.working_text(variant) is none { continue }
        expect variant.result() == text
        if text != settled[at] { fewest[at] += 1 }
        settled[at] = text
      }

      expect trial.watcher.stdout().ends_with(model.idle_line())
    }

    compiled = next_compiles()
    for at, variant in ModelVariant.all {
      expect fewest[at] <= compiled.count(text => text.starts_with(variant.mark)) <= most[at]
    }
  })
}
