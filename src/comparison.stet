// Explains how the old module's answer to one request differs from the planner's.
//
// Between the two stands the answer that the old policy intended. What separates the old module's
// answer from that one is overflow, and what separates that one from the planner's is policy.
import ./old_module { OldModule }
import ./planner
import ./policy { Change }
import ./replay { Overflow }
import ./slices { Answer, Layout }
import ./widen

pub table Verdict | description: Str {
  same            | "the answers agree"
  policy          | "they differ only by deliberate changes of policy"
  overflow        | "they differ only because the old module overflows"
  both            | "they differ by overflow and by policy"
  masked          | "they agree by luck, as an overflow hides a change of policy"
  unexplained     | "no known overflow or change of policy accounts for the answers"
}

pub type Cause = overflow(Overflow) | policy(Change)

// The answers are normalized.
pub data Comparison {
  actual: Answer,    // from the C module
  replayed: Answer,  // from its replay with wrapping
  intended: Answer,  // from its replay with exact arithmetic
  planned: Answer,
  wrapped: List<Overflow>,
  changes: List<Change>,
}

pub fn compare(layout: Layout, header: Str) -> Comparison {
  parsed = OldModule.parse(header)
  request = widen.request(parsed)
  wrapping = replay.locate(layout, parsed, :wrapping)
  Comparison {
    actual: OldModule.locate(layout, parsed).normalized(),
    replayed: wrapping.answer.normalized(),
    intended: replay.locate(layout, parsed, :exact).answer.normalized(),
    planned: planner.plan(layout, request).normalized(),
    wrapped: wrapping.overflows,
    changes: policy.changes(layout, request),
  }
}

pub fn Comparison.verdict(self) -> Verdict {
  // No difference goes unreported.
  claim if result is :same | :masked { @actual == @planned }

  // Policy isn't given all the blame unless the old module did just what it intended.
  claim if result is :policy { @actual == @intended and not @changes.is_empty() }

  // Overflow isn't given all the blame unless wider numbers would have been enough.
  claim if result is :overflow { @intended == @planned }

  // Overflow isn't blamed at all unless wrapping reproduces the wrong answer.
  claim if result is :overflow | :both | :masked {
    @actual == @replayed and @actual != @intended and not @wrapped.is_empty()
  }

  // A case is unexplained just when the replay is wrong, a difference has no cause, or a change of
  // policy that should have shown didn't.
  claim (result is :unexplained)
    == (@actual != @replayed
      or (@actual != @intended and @wrapped.is_empty())
      or (@intended != @planned) == @changes.is_empty())

  has_overflowed = @replayed != @intended
  has_new_policy = @intended != @planned
  is_explained = @actual == @replayed
    and has_overflowed == not @overflows().is_empty()
    and has_new_policy == not @changes.is_empty()
  if not is_explained { return :unexplained }

  classify(has_overflowed, has_new_policy, @actual == @planned)
}

table classify(has_overflowed: Bool, has_new_policy: Bool, answers_agree: Bool) -> Verdict {
  false | false | _     => :same
  false | true  | _     => :policy
  true  | false | _     => :overflow
  true  | true  | false => :both
  true  | true  | true  => :masked
}

pub fn Comparison.causes(self) -> List<Cause> {
  if @verdict() is :unexplained { return [] }

  @overflows().map(overflow => Cause.overflow(overflow))
    + @changes.map(change => Cause.policy(change))
}

// Returns what wrapped, unless it left the old module's answer as it would have been.
fn Comparison.overflows(self) -> List<Overflow> {
  if @replayed == @intended { [] } else { @wrapped }
}
