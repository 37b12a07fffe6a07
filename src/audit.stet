// Judges each line of a log by itself, and adds up the outcomes.
import ./comparison { Verdict }
import ./damage { Counts, Damage, Harm }
import ./log_line { Entry, Fault }
import ./old_module

pub type Outcome = bad(Fault) | malformed(name: Text) | judged(name: Text, Verdict, Damage)

// Returns none for a line that's ignored.
pub fn examine(line: [u8]) -> Outcome? {
  if log_line.is_ignored(line) { return none }

  entry = log_line.parse(line) catch fault { return :bad(fault) }
  judge(entry)
}

fn judge(entry: Entry) -> Outcome {
  found = comparison.compare(entry.layout, entry.header) catch old_module.Malformed(_) {
    return :malformed(entry.name)
  }

  :judged(entry.name, found.verdict(), damage.assess(entry.layout, found.request, found.actual))
}

// The sums over some requests.
pub data Sums {
  requests: Size = 0,
  wrong: Size = 0,
  refused: Size = 0,
  overrun: Size = 0,
  doubled: Size = 0,
  counts: Counts = Counts.zero(),
}

fn Sums.add(edit self, done: Damage) {
  @requests += 1
  @counts = @counts.plus(done.counts)
  match done.harm {
    :wrong => @wrong += 1
    :refused => @refused += 1
    :overrun => @overrun += 1
    :doubled => @doubled += 1
    :harmless => {}
  }
}

fn Sums.has_harm(self) -> Bool { @wrong > 0 or @refused > 0 or @overrun > 0 or @doubled > 0 }

pub type Audit {
  pub readonly files: Map<Text, Sums>,
  pub readonly total: Sums,
  pub readonly verdicts: Map<Verdict, Int>,
  pub readonly malformed: Int,
  pub readonly bad: Int,
}

pub fn Audit.new() -> Audit {
  Audit { files: Map(), total: Sums {}, verdicts: Map(), malformed: 0, bad: 0 }
}

pub fn Audit.add(edit self, outcome: Outcome) {
  match outcome {
    :bad(_) => @bad += 1
    :malformed(_) => @malformed += 1
    :judged(name, verdict, done) => {
      @files.get_or_insert_by(name, () => Sums {}).add(done)
      @total.add(done)
      @verdicts.increment(verdict)
    }
  }
}

pub fn Audit.with_verdict(self, verdict: Verdict) -> Int { @verdicts.get(verdict) else 0 }

// Returns the names that came to any harm, with the worst first.
pub fn Audit.harmed_files(self) -> List<(Text, Sums)> {
  var harmed = List<(Text, Sums)>()
  for name, sums in @files {
    if sums.has_harm() { harmed.push((name, sums)) }
  }

  harmed.sort_by(
    ((name, sums)) => (-sums.wrong, -sums.refused, -sums.overrun, -sums.doubled, name[..])
  )
  harmed
}
