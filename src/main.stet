// The command: reads a board's files, and prints what's connected and what's wrong.
import cli
import io
import printf
import ./board { Board, Source }
import ./diagnosis { Diagnosis }
import ./findings { Findings }
import ./loading { Loader }
import ./overlaps
import ./repair { Plan }
import ./report

// Works out which pads of a traced circuit board are connected, and finds its shorts and breaks.
data Options {
  files: Files,       // the copper, wires and wiring list, in any order, or - for standard input
  faults_only: Bool,  // leave out the list of groups
  repair: Bool,       // print what to cut and then what to bridge, in place of the report
}

type Files = List<cli.FileOrDash> where it.size > 0

Options is cli.Cli { files as "FILE" }

const name = "coppertrace"

table Outcome | exit_code: u8 {
  no_faults   | 0
  faults      | 1
  bad_input   | 2
  output_lost | 3
  no_nets     | 4
}

fn read_board(files: [cli.FileOrDash]) -> Board {
  var loader = Loader.new()
  for file in files {
    path = file.path()
    label = if path is some(named) {
      printf.replace_control_chars(named.display())
    } else {
      "stdin"
    }

    var line_number = 0
    io.reader_or_stdin(path).each_line(line => {
      line_number += 1
      loader.add_line(line, Source { file: label, line: line_number })
    })
  }

  loader.finish()
}

fn answer(traced: Board, found: Findings, options: Options) -> Text {
  claim if not options.repair or traced.net_names.is_empty() {
    any report.write_up(_, _, _) returned text { result == text }
  } else {
    (any report.write_plan(_, _) returned text { result == text })
      or any report.write_without_plan(_, _, _, _) returned text { result == text }
  }

  if not options.repair or traced.net_names.is_empty() {
    return report.write_up(traced, Diagnosis.of(traced, found), options.faults_only)
  }

  plan = Plan.of(traced) catch joined {
    diagnosed = Diagnosis.of(traced, found)
    return report.write_without_plan(traced, diagnosed, options.faults_only, joined.nets)
  }

  report.write_plan(traced, plan)
}

fn run(options: Options) -> Outcome {
  // A board is only passed if it was read, has no faults and its report was written. It's only
  // called faulty if it is, and only said to have no nets if it hasn't.
  claim if result is :no_faults | :faults | :no_nets {
    io.write_stdout returned _ and any read_board(_) returned loaded {
      (result != :no_nets or loaded.net_names.is_empty())
        and any Findings.of(judged) returned verdict {
          judged == loaded and verdict.has_faults() == (result == :faults)
        }
    }
  }

  // The report is made from all that was found, and is printed whole.
  claim before report.write_up(described, shown, _) {
    any Findings.of(judged) returned verdict {
      any Diagnosis.of(diagnosed, _) returned made {
        judged == described
          and diagnosed == described
          and identical(made, shown)
          and identical(verdict, shown.found)
      }
    }
  }

  claim if result is :no_nets or (result is :no_faults | :faults and not options.repair) {
    any report.write_up(_, _, _) returned text { io.printed() == text.bytes }
  }

  // So is a plan, which is for the board that was read.
  claim before report.write_plan(described, shown) {
    any read_board(_) returned loaded {
      any Plan.of(planned) returned made {
        planned == loaded and described == loaded and identical(made, shown)
      }
    }
  }

  claim if result is :no_faults | :faults and options.repair {
    any read_board(_) returned loaded {
      if loaded.net_names.is_empty() {
        any report.write_up(_, _, _) returned text { io.printed() == text.bytes }
      } else {
        (any report.write_plan(_, _) returned text { io.printed() == text.bytes })
          or any report.write_without_plan(_, _, _, _) returned text { io.printed() == text.bytes }
      }
    }
  }

  // Exit code 0 means that the board was checked against at least one net, and matches its list.
  claim if result.exit_code == 0 {
    any read_board(_) returned loaded {
      loaded.net_names.size > 0
        and any Findings.of(judged) returned verdict {
          judged == loaded and findings.matches_list(judged, verdict.group_of)
        }
    }
  }

  traced = read_board(options.files) catch e {
    match e {
      io.Error(error) => io.print_error("{name}: {error.unquoted()}")
      loading.Rejected(rejected) => for mistake in rejected.mistakes { io.print_error("{mistake}") }
    }

    return :bad_input
  }

  // An empty file, or a pipe whose writer failed, mustn't pass as a good board.
  if traced.pads().is_empty() {
    io.print_error("{name}: the board has no pads")
    return :bad_input
  }

  if overlaps.are_too_many(traced) {
    advice = "check that sizes and positions are in the same unit"
    io.print_error("{name}: too many pads overlap, so {advice}")
    return :bad_input
  }

  found = Findings.of(traced)
  io.write_stdout(answer(traced, found, options)) catch e {
    io.print_error("{name}: the report is incomplete: {e.unquoted()}")
    return :output_lost
  }

  if found.has_faults() {
    :faults
  } else if traced.net_names.is_empty() {
    :no_nets
  } else {
    :no_faults
  }
}

fn main() -> u8 {
  options = cli.read<Options>(name) catch e { return cli.report(e) }
  run(options).exit_code
}
