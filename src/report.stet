// What staff need to know about a drawing before they hand it to a voter.
import ./plan { Source }

pub type Problem = | small_room

pub data Finding { source: Source, problem: Problem }

fn Problem.describe(self) -> Text {
  match self {
    :small_room => "is too small to feel: a fingertip doesn't fit between its walls"
  }
}

pub fn write(findings: [Finding]) -> Text {
  var text = ""
  for finding in findings {
    text.add("line {finding.source.line}: {finding.source.title} {finding.problem.describe()}\n")
  }

  text.add("{findings.size.with_noun("problem", "problems")}\n")
  text
}
