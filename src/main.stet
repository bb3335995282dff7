// falseshare [--line-size BYTES] [TRACE]
//
// Reads a trace of allocations and accesses, and reports on its false sharing.
import cli
import io
import system
import ./diagnosis { diagnose }
import ./heap { LineSize, lay_out }
import ./report
import ./traces { BadLine, Trace }

// Finds allocations whose threads fight over a cache line, and recommends which to separate.
data Options {
  file: cli.FileOrDash?,     // the trace, which is standard input if it's left out
  line_size: LineSize = 64,  // the size of a cache line
}

Options is cli.Cli { file as "TRACE", line_size as "--line-size BYTES" }

fn read_trace(file: cli.FileOrDash?) -> Trace {
  var reader = traces.Reader.new()
  io.reader_or_stdin(file?.path()).each_line(line => reader.add_line(line))
  reader.finish()
}

fn report_error(exit_code: u8, message: Str) -> u8 {
  io.report(exit_code, "falseshare: {system.unquoted_line(message)}")
}

fn main() -> u8 {
  options = cli.read<Options>("falseshare") catch e { return cli.report(e) }
  trace = read_trace(options.file) catch e {
    return match e {
      BadLine(bad) => report_error(1, "line {bad.line_number}: {bad.problem.message}")
      io.Error(reason) => report_error(2, "{reason}")
    }
  }

  layout = lay_out(trace, options.line_size, [])
  text = report.findings(trace, layout, diagnose(trace, layout))
  io.with_stdout(print => print(text)) catch e {
    return report_error(3, "the report is incomplete: {e}")
  }

  0
}
