// Judges each line of a log by itself, and adds up the outcomes.
import ./comparison { Verdict }
import ./damage { Counts, Damage }
import ./log_line { Entry, Fault }
import ./old_module { OldModule }

pub type Outcome = bad(Fault) | malformed(name: Text) | judged(name: Text, Verdict, Damage)

// Returns none for a line that's ignored.
pub fn examine(line: [u8]) -> Outcome? {
  claim (result is none) == log_line.is_ignored(line)
  claim (result is some(:bad(_))) == log_line.parse failed _
  claim before judge(entry) { log_line.parse(line) returned some(entry) }
  claim result is none
    or result is some(:bad(_))
    or any judge(_) returned outcome { result == outcome }

  // A name is all that an outcome keeps of its line's text, and it's safe to print.
  claim if result is some(:malformed(name) | :judged(name, _, _)) { log_line.is_printable(name) }

  entry = log_line.parse(line) catch fault { return :bad(fault) }
  judge(try entry)
}

fn judge(entry: Entry) -> Outcome {
  claim before comparison.compare(layout, header) {
    layout == entry.layout and header == entry.header
  }

  // The verdict is compare's, and the damage is that of the old module's own answer.
  claim before damage.assess(layout, request, answer) {
    last comparison.compare returned found
      and layout == entry.layout
      and request == found.request
      and answer == found.actual
  }

  claim match result {
    :judged(name, verdict, done) => name == entry.name
      and damage.assess returned done
      and any comparison.compare(_, _) returned found { verdict == found.verdict() }
    :malformed(name) => name == entry.name and OldModule.parse failed _
    :bad(_) => false
  }

  found = comparison.compare(entry.layout, entry.header) catch old_module.Malformed(_) {
    return :malformed(entry.name)
  }

  :judged(entry.name, found.verdict(), damage.assess(entry.layout, found.request, found.actual))
}

// The sums over some requests.
pub data Sums {
  requests: Size = 0,
  wrong: Size = 0,
  refused: Size = 0,
  overrun: Size = 0,
  doubled: Size = 0,
  counts: Counts = Counts.zero(),
}

fn Sums.add(edit self, done: Damage) {
  claim has_gained(self, old self, done)

  @requests += 1
  @counts = @counts.plus(done.counts)
  match done.harm {
    :wrong => @wrong += 1
    :refused => @refused += 1
    :overrun => @overrun += 1
    :doubled => @doubled += 1
    :harmless => {}
  }
}

// One request was added, with just its own harm and counts.
spec fn has_gained(sums: Sums, before: Sums, done: Damage) -> Bool {
  sums.requests == before.requests + 1
    and sums.wrong == before.wrong + Int(done.harm is :wrong)
    and sums.refused == before.refused + Int(done.harm is :refused)
    and sums.overrun == before.overrun + Int(done.harm is :overrun)
    and sums.doubled == before.doubled + Int(done.harm is :doubled)
    and sums.counts.missing.value() == before.counts.missing.value() + done.counts.missing.value()
    and sums.counts.stray.value() == before.counts.stray.value() + done.counts.stray.value()
    and sums.counts.beyond.value() == before.counts.beyond.value() + done.counts.beyond.value()
    and sums.counts.repeated.value()
      == before.counts.repeated.value() + done.counts.repeated.value()
}

spec fn is_zero(sums: Sums) -> Bool {
  sums.requests + sums.wrong + sums.refused + sums.overrun + sums.doubled == 0
    and sums.counts.missing.value() == 0
    and sums.counts.stray.value() == 0
    and sums.counts.beyond.value() == 0
    and sums.counts.repeated.value() == 0
}

fn Sums.has_harm(self) -> Bool { @wrong > 0 or @refused > 0 or @overrun > 0 or @doubled > 0 }

pub type Audit {
  pub readonly files: Map<Text, Sums>,
  pub readonly total: Sums,
  pub readonly verdicts: Map<Verdict, Size>,
  pub readonly malformed: Size,
  pub readonly first_malformed_line: Int?,
  pub readonly bad: Size,
}
  claim (@first_malformed_line is none) == (@malformed == 0)

pub fn Audit.new() -> Audit {
  claim result.files.is_empty() and result.verdicts.is_empty() and is_zero(result.total)
  claim result.malformed == 0 and result.bad == 0

  Audit {
    files: Map(),
    total: Sums {},
    verdicts: Map(),
    malformed: 0,
    first_malformed_line: none,
    bad: 0,
  }
}

pub fn Audit.add(edit self, line_number: Int, outcome: Outcome) {
  // A bad or malformed line is counted as that, and changes nothing else.
  claim @bad == old @bad + Int(outcome is :bad(_))
  claim @malformed == old @malformed + Int(outcome is :malformed(_))
  claim if outcome is not :judged(_, _, _) {
    identical(self, Audit {
      ..old self,
      bad: @bad,
      malformed: @malformed,
      first_malformed_line: @first_malformed_line,
    })
  }

  claim @first_malformed_line
    == if outcome is :malformed(_) and old @malformed == 0 {
      some(line_number)
    } else {
      old @first_malformed_line
    }

  // A request counts once in the total, once for its verdict, and once for its own name.
  claim if outcome is :judged(_, _, done) { has_gained(@total, old @total, done) }
  claim every verdict: Verdict {
    @with_verdict(verdict)
      == (old self).with_verdict(verdict)
        + Int(outcome is :judged(_, given, _) and given == verdict)
  }

  claim if outcome is :judged(name, _, done) {
    @files.get(name) is some(sums)
      and has_gained(sums, (old @files).get(name) else Sums {}, done)
      and every other: Text {
        other == name or @files.get(other) == (old @files).get(other)
      }
  }

  match outcome {
    :bad(_) => @bad += 1
    :malformed(_) => {
      if @malformed == 0 { @first_malformed_line = line_number }
      @malformed += 1
    }
    :judged(name, verdict, done) => {
      @files.get_or_insert_by(name, () => Sums {}).add(done)
      @total.add(done)
      @verdicts.get_or_insert(verdict, 0) += 1
    }
  }
}

pub fn Audit.with_verdict(self, verdict: Verdict) -> Size { @verdicts.get(verdict) else 0 }

// Returns the names that came to any harm, with the worst first.
pub fn Audit.harmed_files(self) -> List<(Text, Sums)> {
  var harmed = List<(Text, Sums)>()
  for name, sums in @files {
    if sums.has_harm() { harmed.push((name, sums)) }
  }

  harmed.sort_by(
    ((name, sums)) => (-sums.wrong, -sums.refused, -sums.overrun, -sums.doubled, name[..])
  )
  harmed
}
