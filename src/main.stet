// permits [--only NAME,NAME] RULES [ANSWERS]
//
// Exits with 0 whatever the findings are, with 1 for a fault in either file, with 2 if one of them
// can't be read or a name isn't a permit's, and with 3 if the output is lost.
import cli
import io
import system
import ./permits { Circle, Clash, Interview, Mistake, UnknownPermit }

// Prints which permits a business needs and why, with prerequisites first.
data Options {
  rules: cli.File,     // the questions, permits and rules
  answers: cli.File?,  // the owner's answers so far

  // just these permits, in this order, and any prerequisites ahead of a required one
  only: List<cli.AnyText>,
}

Options is cli.Cli {
  rules as "RULES", answers as "ANSWERS", only as "--only NAME,NAME"
}

// Empty names are kept, so that they're refused and `--only ''` can't mean the full report.
fn names_in(lists: [cli.AnyText]) -> List<Text> {
  lists.flat_map(list => list.text().split(',').map(name => "{name}"))
}

// A fault in a file, with a message that says where it is.
data Fault { message: Text }

fn mistake_in(file: cli.File, mistake: Mistake) -> Fault {
  Fault { message: "{file.text()}:{mistake.line}:{mistake.column}: {mistake.message}" }
}

fn read_interview(options: Options) -> Interview {
  // The library gets just the text that was read, and no fault in either file is passed over.
  claim before permits.read_rules(text) { last io.read_text returned it and it == text }
  claim before permits.read_answers(_, text) { last io.read_text returned it and it == text }
  claim if succeeds {
    permits.read_rules returned _
      and io.read_text.calls.size == if options.answers is none { 1 } else { 2 }
  }

  claim if succeeds and options.answers is not none {
    last permits.read_answers returned it and identical(it, result)
  }

  rules_text = io.read_text(options.rules.path())
  book = permits.read_rules(rules_text) catch e {
    fail match e {
      Mistake(mistake) => mistake_in(options.rules, mistake)
      Circle(circle) => Fault { message: "{options.rules.text()}: {circle}" }
      Clash(clash) => Fault { message: "{options.rules.text()}: {clash}" }
    }
  }

  file = options.answers else return Interview.new(book)
  answers_text = io.read_text(file.path())
  permits.read_answers(book, answers_text) catch mistake { fail mistake_in(file, mistake) }
}

fn print_findings(interview: Interview, only: [Text]) {
  claim if succeeds and only.is_empty() {
    io.printed() == permits.report(permits.assess(interview)).bytes
  }

  claim if succeeds and not only.is_empty() {
    io.printed() == permits.report(permits.assess_only(interview, only)).bytes
  }

  claim if fails UnknownPermit(_) { io.with_stdout never called }

  found = if only.is_empty() {
    permits.assess(interview)
  } else {
    permits.assess_only(interview, only)
  }

  report = permits.report(found)
  io.with_stdout(print => print(report))
}

fn main() -> u8 {
  // Findings are only printed for what was read, and so never after a fault.
  claim before print_findings(interview, _) {
    last read_interview returned it and identical(it, interview)
  }

  claim never uses permits.report except [print_findings]

  // Once the files are read, an exit code of 0 means that all of the findings were printed.
  claim if result == 0 { not read_interview called or print_findings returned _ }

  options = cli.read<Options>("permits") catch e { return cli.report(e) }
  interview = read_interview(options) catch e {
    return match e {
      Fault(fault) => io.report(1, "permits: {system.unquoted_line(fault.message)}")
      io.Error(error) => io.report(2, "permits: {error}")
    }
  }

  print_findings(interview, names_in(options.only)) catch e {
    return match e {
      UnknownPermit(unknown) => io.report(2, "permits: --only: {system.unquoted_line("{unknown}")}")
      io.Error(error) => io.report(3, "permits: the output is incomplete: {error}")
    }
  }

  0
}
