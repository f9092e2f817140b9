// deadrules [--max-boxes N] [FILE]
//
// Reads a firewall from the file or from standard input, and reports which rules can be reached.
import cli
import io
import system
import ./examples
import ./findings
import ./group_findings
import ./report
import ./syntax
import ./verdicts

// Finds the firewall rules that no packet can reach. The first match wins, and a rule is a line:
//
//     allow|deny PROTOCOL from ADDRESS [port PORTS] to ADDRESS [port PORTS]
//
// PROTOCOL, ADDRESS and PORTS are each LIST [except LIST], as in 0-1023 except 80,443. An item of a
// list may be @NAME, after a line that defines that group:
//
//     group protocols|addresses|ports NAME LIST
//
// Exits with 1 if any rule or item is unreachable or undecided, 0 if none is, and 2 on an error.
// The items that are listed under groups don't count.
data Options {
  file: cli.FileOrDash?,      // the rules, or else standard input
  max_boxes: Size = 100_000,  // leave a rule undecided if it takes more than N new boxes
}

Options is cli.Cli { file as "FILE", max_boxes as "--max-boxes N" }

type Failure { message: Text }

fn read_input(file: cli.FileOrDash?) -> Text {
  claim if fails { io.reader_or_stdin failed _ or io.Reader.read_all failed _ }

  // Only a comment or an unreadable address can hold a byte that isn't UTF-8, and be accepted.
  io.reader_or_stdin(file?.path()).read_all().utf8_lossy()
}

// Returns whether every rule is reachable, and no item is named.
fn run(options: Options) -> Bool {
  // The stages are joined up: each is given just what the one before it returned.
  claim before syntax.read_firewall(text) {
    any read_input(_) returned input { input == text }
  }

  claim before report.write(rules, judged, found, groups) {
    (any syntax.read_firewall(_) returned read {
      read.rules == rules
        and groups == group_findings.find_all(read, judged, found, options.max_boxes)
    })
      and judged == verdicts.judge_all(rules, options.max_boxes)
      and found == findings.find_all(rules, judged, options.max_boxes)
  }

  claim if succeeds {
    any report.write(_, judged, found, _) returned output {
      io.printed() == output.bytes
        and result
          == ((every verdict in judged { verdict is :reachable(_) })
            and every own in found { own.size == 0 })
    }
  }

  // A file that's accepted gets its report, unless the second parse fails or the output is lost.
  claim if fails {
    read_input failed _
      or syntax.read_firewall failed _
      or report.write failed _
      or io.write_stdout failed _
  }

  // Each example in the report holds as it's written, even if that's without its ports.
  claim before report.write(rules, judged, _, _) {
    every at, verdict in judged {
      examples.are_true_as_written(verdict, rules[at].packets, rules[..at])
    }
  }

  claim before report.write(rules, _, found, _) {
    every at, own in found {
      every finding in own {
        examples.are_true_as_written(finding.verdict, finding.packets, rules[..at])
      }
    }
  }

  text = read_input(options.file) catch e { fail Failure { message: "{e}" } }
  firewall = syntax.read_firewall(text) catch e {
    fail Failure { message: "line {e.line}: {e.message}" }
  }

  rules = firewall.rules
  judged = verdicts.judge_all(rules, options.max_boxes)
  prove every at, verdict in judged {
    examples.are_true_as_written(verdict, rules[at].packets, rules[..at])
  } by {
    examples.examples_are_true_as_written(verdict, rules[at].packets, rules[..at])
  }

  found = findings.find_all(rules, judged, options.max_boxes)
  prove every at, own in found {
    every finding in own {
      examples.are_true_as_written(finding.verdict, finding.packets, rules[..at])
    }
  } by {
    examples.items_examples_are_true_as_written(own, judged[at], rules[at], rules[..at])
  }

  groups = group_findings.find_all(firewall, judged, found, options.max_boxes)
  output = report.write(rules, judged, found, groups) catch _ {
    fail Failure { message: "the C library didn't read back an address that it had written" }
  }

  io.write_stdout(output) catch e { fail Failure { message: "the report is incomplete: {e}" } }
  judged.all(verdict => verdict is :reachable(_)) and found.all(own => own.is_empty())
}

fn main() -> u8 {
  claim run called or cli.read<Options> failed _
  claim before run(options) {
    any cli.read<Options>(_, _, _, _, _) returned given { given.max_boxes == options.max_boxes }
  }

  claim every run(_) returned is_all_reachable {
    result == if is_all_reachable { 0 } else { 1 }
  }

  claim every run(_) failed _ { result == 2 }

  options = cli.read<Options>("deadrules") catch e { return cli.report(e) }
  is_all_reachable = run(options) catch failure {
    return io.report(2, "deadrules: {system.unquoted_line(failure.message)}")
  }

  if is_all_reachable { 0 } else { 1 }
}
