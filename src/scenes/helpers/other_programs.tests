// What editors and other programs do to the project's files.
import file_details
import io
import system
import tasks
import server/scenarios { main_host, read_file, wait, write_file }

pub fn save_slowly(path: Str, first_part: Str, rest: Str) {
  file = io.open_to_write(system.any_path(path))
  file.resize(0)
  file.add(first_part)
  _ = tasks.sleep(5s)
  file.add(rest)
}

pub fn make_link(path: Str, target: Str) {
  main_host().run_function(() => {
    file_details.make_symlink(system.any_path(target), system.any_path(path)) catch e {
      panic("{e}")
    }
  })
}

pub fn set_date(path: Str, date: Moment) {
  time = system.FileTime.of(date)
  main_host().run_function(() => {
    file_details.set_times(system.any_path(path), time, time) catch e { panic("{e}") }
  })
}

// What another program does all the while. It may keep a save waiting, but not for good.
pub type Noise = quiet | changes_other_shader | rewrites_same_text

pub fn Noise.go_on(self, ticks: Int, tick: Duration) {
  for _ in 0..ticks {
    match self {
      :quiet => {}
      :changes_other_shader => write_file("sun", "{read_file("sun") else ""}!")
      :rewrites_same_text => write_file("fog", "#include <fog.h>")
    }

    wait(tick)
  }
}

// Time passes in ticks, and five of them are the settling time.
pub type Pause = Int where 1 <= it <= 4
