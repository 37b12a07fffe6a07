// Words comparisons for a person to read.
import ./comparison { Comparison }
import ./slices { Answer, Run }

pub fn of_comparison(found: Comparison) -> List<Text> {
  verdict = found.verdict()
  var lines: List<Text> = ["{verdict.name}: {verdict.description}"]
  if verdict is not :unexplained { lines += indented(causes(found)) }

  lines += answer_lines("old module", found.actual)
  if found.replayed != found.actual {
    lines += answer_lines("old module, as replayed", found.replayed)
  }

  if found.intended != found.actual and found.intended != found.planned {
    lines += answer_lines("old policy, without overflow", found.intended)
  }

  lines + answer_lines("new planner", found.planned)
}

fn causes(found: Comparison) -> List<Text> {
  found.overflows().map(overflow => "overflow: {overflow.description}")
    + found.changes.map(change => "policy: {change.description}")
}

fn answer_lines(title: Str, answer: Answer) -> List<Text> {
  :served(runs) = answer else return ["{title}: refused"]
  if runs.is_empty() { return ["{title}: accepted, but with no pieces"] }

  heading: List<Text> = ["{title}:"]
  heading + indented(runs.map(run => run_line(run)))
}

fn run_line(run: Run) -> Text {
  last_slice = run.first_slice + run.slice_count - 1
  place = if run.slice_count == 1 {
    "slice {last_slice}"
  } else {
    "slices {run.first_slice}-{last_slice}"
  }

  "{place}: offset {run.offset}, length {run.length}"
}

fn indented(lines: [Text]) -> List<Text> { lines.map(line => "  {line}") }
