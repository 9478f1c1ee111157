// amplicons PRIMERS FASTA
import cli
import io
import system
import ./binding { LetterCount, MismatchLimit, Tolerance }
import ./dna
import ./fasta { Template }
import ./finder { Finder }
import ./invalid { Invalid }
import ./panel { Panel }
import ./predict { Predictor }
import ./products { Window }
import ./report
import ./topology { Topology }

// Predicts the PCR products that a set of primer pairs makes on the sequences in a FASTA file.
data Options {
  primers: cli.File,  // a line of NAME FORWARD REVERSE for each pair, written 5' to 3'
  templates: cli.FileOrDash,  // the sequences, or - for standard input
  min_size: Size = 1,  // the shortest product to report, in bases
  max_size: Size = 5000,  // the longest product to report, in bases
  max_expansions: Positive = 4096,  // how many sequences an ambiguous primer may stand for
  mismatches: MismatchLimit = 0,  // how many letters of each primer may mismatch, up to 3
  exact_end: LetterCount = 3,  // how many letters at each primer's 3' end must match regardless
  circular: Bool,  // read every template as a circle, whose last base is followed by its first
  full_names: Bool,  // name each template by its whole header, and not just the first word
} where min_size <= max_size, "--min-size is above --max-size"

type Positive = Int where it >= 1, "has to be at least 1"

Options is cli.Cli { primers as "PRIMERS", templates as "FASTA" }

type Failure = bad_input(Text) | read_failed(Text) | write_failed(Text)

fn read_panel(file: cli.File, max_expansions: Int) -> Panel {
  text = io.reader(file.path()).read_all().into_text() catch e { fail Failure.read_failed("{e}") }
    else fail Failure.bad_input("{file.text()}: the file isn't UTF-8 text")
  panel.parse(text, max_expansions) catch e {
    fail Failure.bad_input("{file.text()}: {e.message()}")
  }
}

fn open_templates(file: cli.FileOrDash) -> io.Reader {
  io.reader_or_stdin(file.path()) catch e { fail Failure.read_failed("{e}") }
}

fn each_template(take reader: io.Reader, full_names: Bool, handle: fn(Template) fails Failure) {
  name = reader.name
  var parser = fasta.Parser.new(full_names)
  {
    reader.each_line(line => parser.add_line(line, handle))
    handle(parser.finish())
  } catch e {
    fail match e {
      Invalid(mistake) => Failure.bad_input("{name}: {mistake.message()}")
      io.Error(error) => Failure.read_failed("{error}")
      Failure(failure) => failure
    }
  }
}

fn lost_output(error: io.Error) -> Failure { :write_failed("the output is incomplete: {error}") }

fn run(options: Options) {
  // A run doesn't succeed unless its verdicts were written.
  claim if succeeds {
    any report.pair_table(_, _) returned verdicts { Stderr.write(verdicts.bytes) returned :done }
  }

  // Nothing that's over the user's limit is ever expanded.
  claim before dna.expand(codes) { dna.degeneracy(codes) <= options.max_expansions }

  tube = read_panel(options.primers, options.max_expansions)
  tolerance = Tolerance { mismatches: options.mismatches, exact_end: options.exact_end }
  finder = Finder.compile(tube, tolerance)
    else fail Failure.bad_input("the primers have too many letters to search for at once")
  window = Window { min: options.min_size, max: options.max_size }
  shape: Topology = if options.circular { :circular } else { :linear }
  var predictor = Predictor(finder, window, shape)

  io.with_stdout(print => {
    reader = open_templates(options.templates)
    print(report.product_header(tolerance))
    each_template(reader, options.full_names, template => {
      predictor.add(template, print) catch e { fail lost_output(e) }
    })
  }) catch io.Error(e) {
    fail lost_output(e)
  }

  print_verdicts(report.pair_table(predictor.tally, tolerance))
}

// The verdicts are output too, and `io.print_error` wouldn't say if they were lost.
fn print_verdicts(text: Str) {
  if Stderr.write(text) is :failed(reason) {
    fail lost_output(io.Error { path: "standard error", reason })
  }
}

// Prints the message on standard error, with any control characters escaped, and returns the code.
fn report_error(exit_code: u8, message: Str) -> u8 {
  io.report(exit_code, "amplicons: {system.unquoted_line(message)}")
}

fn main() -> u8 {
  options = cli.read<Options>("amplicons") catch e { return cli.report(e) }
  run(options) catch failure {
    return match failure {
      :bad_input(message) => report_error(1, message)
      :read_failed(message) => report_error(2, message)
      :write_failed(message) => report_error(3, message)
    }
  }

  0
}
