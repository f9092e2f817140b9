// Runs the stages that come before the report, as main does, for tests that look at their results.
import ./findings { Finding }
import ./firewall { Rule }
import ./group_findings { GroupFinding }
import ./syntax
import ./verdicts { Verdict }

pub data Results {
  rules: List<Rule>,
  judged: List<Verdict>,
  found: List<List<Finding>>,
  groups: List<GroupFinding>,
}

pub fn run(lines: [Str], max_boxes: Size) -> Results {
  file = syntax.read_firewall(lines.join("\n"))
  judged = verdicts.judge_all(file.rules, max_boxes)
  found = findings.find_all(file.rules, judged, max_boxes)
  groups = group_findings.find_all(file, judged, found, max_boxes)
  Results { rules: file.rules, judged, found, groups }
}
