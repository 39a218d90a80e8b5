// plaza FILE
//
// Exits with 0 if the routines pass, with 1 for a wrong foot, too little ground or dancers who come
// too close, with 2 if the file can't be read or understood, and with 3 if the report was lost.
import cli
import io
import system
import ./report

// Checks that plaza dance routines join up, and measures the ground that they need.
data Options {
  file: cli.FileOrDash,  // the routines, or - for standard input
}

Options is cli.Cli { file as "FILE" }

fn main() -> u8 {
  options = cli.read<Options>("plaza") catch e { return cli.report(e) }
  run(options.file)
}

fn run(file: cli.FileOrDash) -> u8 {
  // It tries to read the file, and checks all that it read if that's UTF-8.
  claim io.reader_or_stdin called
  claim after io.reader_or_stdin returned _ { io.Reader.read_all called }
  claim after io.Reader.read_all returned contents {
    if contents.utf8() is some(text) { report.check(text) called }
  }

  // The exit code is the report's verdict, unless there's no report or it was lost.
  claim (result == 2) == not (report.check returned _)
  claim (result == 3) == (io.with_stdout failed _)
  claim every report.check(_) returned found {
    result == 3 or result == if found.has_passed { 0 } else { 1 }
  }

  // A verdict is only given once the whole report has been printed.
  claim every report.check(_) returned found { result == 3 or io.printed() == found.text.bytes }

  bytes = io.reader_or_stdin(file.path()).read_all() catch e { return stop(2, "{e}") }
  text = bytes.utf8() else return stop(2, "the file has to be saved as UTF-8")
  found = report.check(text) catch e { return stop(2, "{e.place.text()}: {e.message}") }

  io.with_stdout(add => add(found.text)) catch e { return stop(3, "the report was lost: {e}") }

  if found.has_passed { 0 } else { 1 }
}

fn stop(exit_code: u8, message: Str) -> u8 {
  io.report(exit_code, "plaza: {system.unquoted_line(message)}")
}
