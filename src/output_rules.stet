// The rules on where a command's output may go, so that a slip can't spoil a file.

part of main

// The commands that read an input, and so have an output to keep apart from it.
table FileCommand | prints_summary: Bool {
  pack            | true
  append          | true
  unpack          | false
  report          | false
}

// The summary is printed on standard error, so for these rules that's a second output.
const summary_output: Path = "/dev/stderr"

table BadOutput | message: LogLine {
  is_input      | "the output would replace the input"
  is_packed     | "the report would replace a packed file"
  not_empty     | "the output is a file that isn't empty: to add decks to one, use --append -o FILE"
}

// A refusal with no message. Standard error leads to the file that's being protected, as it may
// after `2>&1`, so a message would spoil that file.
type SilentRefusal {}

// Opens a command's input, unless its output is refused. The refusals come in this order, and all
// of them before any of the input is read. None stands for standard input or output.
fn open_checked(command: FileCommand, input: Path?, output: Path?) -> io.Reader {
  if command.prints_summary { check_not_printed_on(input, summary_output) }
  check_not_printed_on(input, output)
  check_not_replaced(input, output)
  reader = io.reader_or_stdin(input)
  match command {
    :pack => check_empty_if_printed(output)
    :append => check_not_pipe_or_device(output)
    :unpack => {}
    :report => check_not_packed(output)
  }

  reader
}

// Another run may have changed the output since `open_checked`, so this looks again at the end.
fn check_again(command: FileCommand, output: Path?) {
  match command {
    :pack => check_empty_if_printed(output)

    // A printed report has gone out by now, but a saved one has yet to replace its file.
    :report => if printed_file(output) is none { check_not_packed(output) }

    // An append's save checks that its file is unchanged, and `unpack` may replace any file.
    :append | :unpack => {}
  }
}

fn check_not_printed_on(input: Path?, output: Path?) {
  if printed_file(output) is some(file) and leads_to(input else "/dev/stdin", file) {
    refuse_output(file, :is_input)
  }
}

// The file behind standard input may be replaced, since it's read whole first.
fn check_not_replaced(input: Path?, output: Path?) {
  if input is some(from) and output is some(to) and io.is_same_file(from, to) {
    fail BadOutput.is_input
  }
}

// Packed bytes can only be unpacked from a file that holds nothing else.
fn check_empty_if_printed(output: Path?) {
  if printed_file(output) is some(file) and file.size > 0 { refuse_output(file, :not_empty) }
}

// A pipe or a device holds no old decks, and reading one might never end.
fn check_not_pipe_or_device(output: Path?) {
  if output is some(path) and io.stat(path) is some(stat) and stat.kind is not :file | :folder {
    fail io.error(path, :not_file)
  }
}

// A pipe hides where its bytes came from, so this goes by what the output holds.
fn check_not_packed(output: Path?) {
  some(path) = output else return
  if regular_file(path) is some(stat)
      and stat.size >= envelope.magic_size
      and io.open(path).read_exact(0, envelope.magic_size) is some(start)
      and envelope.is_packed_start(start) {
    refuse_output(stat, :is_packed)
  }
}

fn refuse_output(file: io.Stat, reason: BadOutput) {
  if leads_to("/dev/stderr", file) { fail SilentRefusal {} }
  fail reason
}

// The regular file that `io.save_or_print` would print onto, if any. It prints for any link that
// leads to the file behind standard output or error, as /dev/stdout does.
fn printed_file(output: Path?) -> io.Stat? {
  some(path) = output else return regular_file("/dev/stdout")
  file = try regular_file(path)
  is_stream = leads_to("/dev/stdout", file) or leads_to("/dev/stderr", file)
  if is_stream and io.stat_no_follow(path)?.kind == :link { file } else { none }
}

fn leads_to(path: Path, file: io.Stat) -> Bool {
  regular_file(path) is some(found) and found.is_same_file(file)
}

// Follows links. Explaining a path that's no good is left to the call that reads or writes it.
fn regular_file(path: Path) -> io.Stat? {
  stat = io.stat(path) catch io.Error { reason: :invalid | :denied, .. } { none }
  if stat?.kind == :file { stat } else { none }
}
