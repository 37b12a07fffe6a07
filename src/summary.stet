// Counts a probe's cases by verdict and by cause, and keeps an example of each.
import ./comparison { Cause, Comparison, Verdict }
import ./slices { Layout }

pub data Case { layout: Layout, header: Text }

// The example is the first case with the fewest causes, since that's the easiest to follow.
pub data Tally { count: Int, example: Case, example_causes: Size }

pub type Summary {
  pub readonly case_count: Int,
  pub readonly verdicts: Map<Verdict, Tally>,
  pub readonly causes: Map<Cause, Tally>,
}

pub fn Summary.new() -> Summary { Summary { case_count: 0, verdicts: Map(), causes: Map() } }

pub fn Summary.add(edit self, case: Case, found: Comparison) {
  claim every verdict: Verdict {
    @verdicts.has(verdict) == ((old @verdicts).has(verdict) or verdict == found.verdict())
  }

  causes = found.causes()
  @case_count += 1
  count_under(edit @verdicts, found.verdict(), case, causes.size)
  for cause in causes { count_under(edit @causes, cause, case, causes.size) }
}

fn count_under<K: Key + Plain>(edit tallies: Map<K, Tally>, key: K, case: Case, causes: Size) {
  edit tally =
    tallies.get_or_insert_by(key, () => Tally { count: 0, example: case, example_causes: causes })
  tally.count += 1
  if causes < tally.example_causes {
    tally.example = case
    tally.example_causes = causes
  }
}
