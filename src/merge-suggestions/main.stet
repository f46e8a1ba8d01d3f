// merge-suggestions [--json | --worksheet] [--rulings FILE] [--lead NAME] BASE SUGGESTIONS...
//
// Writes the merged text to standard output, and what was refused to standard error. With --json,
// standard output gets both, along with what was applied. With --worksheet, it gets a file of
// rulings to fill in, in place of the text.
must not panic

import cli
import io
import merger
import system
import merger/rulings { Ruling }
import merger/suggestions { Suggestion }
import ./report
import ./rulings_file
import ./suggestion_file

const program_name = "merge-suggestions"

const exit_refused: u8 = 1
const exit_bad_input: u8 = 2
const exit_output_lost: u8 = 3

// Merges editors' suggestions into a base text, and refuses those that conflict.
data Options {
  json: Bool,             // print the text and the fate of every suggestion as JSON
  worksheet: Bool,        // print the conflicts as a file of rulings, in place of the text
  rulings: cli.File?,     // settle conflicts by the rulings in this JSON file
  lead: Text?,            // let this editor win their conflicts, unless a ruling settles them
  base: cli.File,         // the text that all the editors marked up, in UTF-8
  files: List<cli.File>,  // a JSON file of suggestions from each editor
} where not (json and worksheet), "--json and --worksheet can't be used together"

Options is cli.Cli {
  rulings as "--rulings FILE", lead as "--lead NAME", base as "BASE", files as "SUGGESTIONS"
}

// The ways that a run can fail. Each one holds the message for the user.
type Failure = bad_input(Text) | output_lost(Text)

// A file that can't be read stops the run. Without it, we couldn't tell which of the other editors'
// suggestions are in conflict.
fn read_suggestions(file: cli.File) -> List<Suggestion> {
  claim if succeeds {
    any io.read(path, _) returned contents {
      path == file.path() and suggestion_file.parse(contents) == result
    }
  }

  contents = io.read(file.path()) catch e { fail Failure.bad_input("{e}") }
  suggestion_file.parse(contents) catch e { fail Failure.bad_input("\"{file.text()}\": {e}") }
}

fn read_rulings(file: cli.File) -> List<Ruling> {
  claim if succeeds {
    any io.read(path, _) returned contents {
      path == file.path() and rulings_file.parse(contents) == result
    }
  }

  contents = io.read(file.path()) catch e { fail Failure.bad_input("{e}") }
  rulings_file.parse(contents) catch e { fail Failure.bad_input("\"{file.text()}\": {e}") }
}

fn write_output(output: Str) {
  io.with_stdout(add => add(output)) catch e {
    fail Failure.output_lost("the output is incomplete: {e}")
  }
}

// This escapes what a terminal would act on, as `io.print_error` does, but that ignores a failure.
fn write_refusal(line: Str) {
  claim if succeeds {
    Stderr.write(bytes: "{system.unquoted_line(line)}\n".bytes) called
  }

  claim if succeeds {
    every Stderr.write returned outcome { outcome is :done }
  }

  if Stderr.write("{system.unquoted_line(line)}\n") is not :done {
    fail Failure.output_lost("the list of refusals is incomplete")
  }
}

fn run(options: Options) -> u8 {
  // What's merged is the base file's text, and all the suggestions of all the files.
  claim before read_suggestions(file) { options.files.get(read_suggestions.calls.size) == file }
  claim before merger.merge(text, listed, _, _) {
    read_suggestions never failed
      and read_suggestions.calls.size == options.files.size
      and listed == read_suggestions.calls.flat_map(call => call.result else [])
      and any io.read_text(path, _) returned read { path == options.base.path() and read == text }
  }

  // Its rulings are those of the file that was named, if there's one.
  claim before read_rulings(file) { options.rulings == file }
  claim before merger.merge(_, _, rulings, _) {
    if options.rulings is none { rulings.is_empty() } else { read_rulings returned rulings }
  }

  // Its lead is the editor who was named, if there's one.
  claim before merger.merge(_, _, _, lead) { lead == options.lead }

  // The output and the exit code are that merge's.
  claim never uses Stdout except [write_output]
  claim before write_output(_) { merger.merge returned _ }
  claim if succeeds {
    any merger.merge(text, _, rulings, _) returned merged {
      expected = if options.json {
        report.as_json(merged, options.rulings is not none or options.lead is not none)
      } else if options.worksheet {
        report.worksheet(text, merged, rulings)
      } else {
        merged.text
      }

      io.printed() == expected.bytes and result == if merged.is_clean() { 0 } else { 1 }
    }
  }

  // Without --json, each line of its refusals is printed too, in order.
  claim before report.refusals(text, merged) { merger.merge(base: text) returned merged }
  claim before write_refusal(line) {
    any report.refusals returned lines { lines.get(write_refusal.calls.size) == line }
  }

  claim if succeeds and not options.json {
    any report.refusals returned lines { write_refusal.calls.size == lines.size }
  }

  // A run only succeeds if nothing that it wrote was lost, on either stream.
  claim if succeeds { io.with_stdout never failed }
  claim if succeeds {
    every Stderr.write returned outcome { outcome is :done }
  }

  base = io.read_text(options.base.path()) catch e { fail Failure.bad_input("{e}") }
  listed = options.files.flat_map(file => read_suggestions(file))
  rulings = options.rulings.map(file => read_rulings(file)) else []
  merged = merger.merge(base, listed, rulings, options.lead)

  if options.json {
    write_output(report.as_json(merged, options.rulings is not none or options.lead is not none))
  } else if options.worksheet {
    write_output(report.worksheet(base, merged, rulings))
  } else {
    write_output(merged.text)
  }

  if not options.json {
    for at, line in report.refusals(base, merged) {
      invariant write_refusal.calls.size == at

      write_refusal(line)
    }
  }

  if merged.is_clean() { 0 } else { exit_refused }
}

fn report_error(exit_code: u8, message: Str) -> u8 {
  io.report(exit_code, system.unquoted_line("{program_name}: {message}"))
}

fn main() -> u8 {
  // A run that fails can't be mistaken for a merge.
  claim if run failed _ { result == 2 or result == 3 }
  claim every run returned code { result == code }
  claim never uses Stdout except [run, cli.read, cli.report]  // cli prints the help.

  // A second lead or file of rulings would silently take the place of the first.
  options = cli.read<Options>(program_name, reject_repeats: true) catch e { return cli.report(e) }
  run(options) catch failure {
    match failure {
      :bad_input(message) => report_error(exit_bad_input, message)
      :output_lost(message) => report_error(exit_output_lost, message)
    }
  }
}
