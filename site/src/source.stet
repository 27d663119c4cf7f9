// The taps that are open, which are either made up here or read from a file.
import widgets/toasts
import ./city/stops { Stop }
import ./rules/files/tap_file { TapFile }
import ./rules/taps { Tap, on_town_lines }
import ./sample/sample { Sample }

// A day of taps in a town this size is under a megabyte, and a far larger file would hang the page.
const most_megabytes = 10

const notice_time = 15s

// Reading is a port of the page's own, so that a test can hold a read open.
pub port Reading {
  text_of(file: File) readonly within forever -> text(Text) | not_text
}

pub data BrowserReading {}

pub BrowserReading is Reading {
  fn text_of(self, file: File) -> Reading.text_of {
    if await Files.read_text(file) is some(text) { :text(text) } else { :not_text }
  }
}

pub type Source = made_up(number: Int, sample: Sample) | file(name: Text, contents: TapFile)

pub var source = made_up(1)

pub live taps = match @source {
  :made_up(_, sample) => on_town_lines(sample.taps)
  :file(_, contents) => contents.taps
}

pub live name = match @source {
  :made_up(number, _) => "Made-up day {number}"
  :file(name, _) => name
}

fn made_up(number: Int) -> Source { :made_up(number, sample.make_up(number)) }

pub fn make_up_another() {
  open_file.stop()
  @source = made_up(if @source is :made_up(number, _) { number + 1 } else { 1 })
}

pub fn open_first(files: [File]) {
  file = files.first() else return
  if files.size > 1 {
    toasts.show(
      "Of those {files.size} files, only {Files.name(file)} is read. One can be open at a time.",
      kind: :warning,
      duration: notice_time,
    )
  }

  open_file(file)
}

// A file that can't be read leaves the open taps as they were.
action open_file(file: File) {
  restart if running

  file_name = Files.name(file)
  if Files.size(file) > most_megabytes * 1_000_000 {
    return refuse(file_name, "It's over {most_megabytes} MB.")
  }

  :text(text) = await Reading.text_of(file) else return refuse(file_name, "It isn't UTF-8 text.")
  found = tap_file.read_taps(text) catch e { return refuse(file_name, e.reason) }
  @source = :file(file_name, found)
}

fn refuse(file_name: Str, reason: Str) {
  toasts.show("{file_name} wasn't opened. {reason}", kind: :error, duration: notice_time)
}

// Only a made-up rider's true exit is known.
pub fn true_exit(tap: Tap) -> Stop? {
  :made_up(_, made) = @source else return none
  made.true_exits.get(tap)
}
