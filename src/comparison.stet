// Explains how the old module's answer to one request differs from the planner's.
//
// Between the two stands the answer that the old policy intended. What separates the old module's
// answer from that one is overflow, and what separates that one from the planner's is policy.
import ./old_module { OldModule, ParsedRange }
import ./old_policy { intends }
import ./planner
import ./policy { Change, applies }
import ./ranges { Range }
import ./replay { Overflow }
import ./slices { Answer, Layout, agree, equal_just_when_they_agree }
import ./widen
import ./wrapping { wraps }

pub table Verdict | description: Str {
  same            | "the answers agree"
  policy          | "they differ only by deliberate changes of policy"
  overflow        | "they differ only because the old module overflows"
  both            | "they differ by overflow and by policy"
  masked          | "they agree by luck, as an overflow hides a change of policy"
  unexplained     | "no known overflow or change of policy accounts for the answers"
}

pub type Cause = overflow(Overflow) | policy(Change)

// The answers are normalized.
pub data Comparison {
  actual: Answer,    // from the C module
  replayed: Answer,  // from its replay with wrapping
  intended: Answer,  // from its replay with exact arithmetic
  planned: Answer,
  wrapped: List<Overflow>,  // as the replay lists them, to blame or not
  changes: List<Change>,
  request: List<Range>,  // as the planner got it
}

pub fn compare(layout: Layout, header: Str) -> Comparison {
  // What's compared is the C module's own answer to this request.
  claim if succeeds {
    any OldModule.parse(asked) returned parsed {
      asked == header
        and any OldModule.locate(sizes, ranges) returned answer {
          sizes == layout and ranges == parsed and result == against(layout, parsed, answer)
        }
    }
  }

  parsed = OldModule.parse(header)
  against(layout, parsed, OldModule.locate(layout, parsed))
}

// For the claims of a command, this says whether any of its comparisons so far was unexplained.
pub spec fn has_met_unexplained() -> Bool {
  any compare(_, _) returned found { found.verdict() is :unexplained }
}

// These claims hold whatever the C module has answered.
fn against(layout: Layout, parsed: [ParsedRange], old_answer: Answer) -> Comparison {
  spec plan = planner.plan(layout, widen.request(parsed))
  spec replayed = replay.locate(layout, parsed, :wrapping).answer
  spec verdict = result.verdict()

  claim never panics
  claim terminates

  // An audit counts from these two.
  claim agree(result.actual, old_answer) and result.request == widen.request(parsed)

  // The answers are said to agree only if they do, and to differ only if they do.
  claim verdict is :unexplained or (verdict is :same | :masked) == agree(old_answer, plan)

  // Overflow is blamed just when the old module broke its own policy.
  claim verdict is :unexplained
    or (verdict is :overflow | :both | :masked) == not intends(layout, parsed, old_answer)

  // Policy is blamed just when the planner departs from the old one.
  claim verdict is :unexplained
    or (verdict is :policy | :both | :masked) == not intends(layout, parsed, plan)

  // If nothing wraps, an answer that breaks the old policy is another kind of bug.
  claim verdict is :unexplained
    or intends(layout, parsed, old_answer)
    or any overflow: Overflow { wraps(overflow, layout, parsed) }

  // It gives up just when the replay or the named changes don't fit the answers.
  claim (verdict is :unexplained)
    == (not agree(old_answer, replayed)
      or intends(layout, parsed, plan)
        == any change: Change { applies(change, layout, widen.request(parsed)) })

  // It lists just the values that wrap and the changes that apply.
  claim every overflow: Overflow {
    result.wrapped.count_of(overflow) == Int(wraps(overflow, layout, parsed))
  }

  claim every change: Change {
    result.changes.count_of(change) == Int(applies(change, layout, widen.request(parsed)))
  }

  request = widen.request(parsed)
  wrapping = replay.locate(layout, parsed, :wrapping)
  spec intended = replay.locate(layout, parsed, :exact).answer
  proof equal_just_when_they_agree(old_answer, plan)
  proof equal_just_when_they_agree(old_answer, replayed)
  proof equal_just_when_they_agree(old_answer, intended)
  proof equal_just_when_they_agree(intended, plan)
  Comparison {
    actual: old_answer.normalized(),
    replayed: wrapping.answer.normalized(),
    intended: replay.locate(layout, parsed, :exact).answer.normalized(),
    planned: planner.plan(layout, request).normalized(),
    wrapped: wrapping.wrapped,
    changes: policy.changes(layout, request),
    request,
  }
}

// The claims of `against` say what each verdict means.
pub fn Comparison.verdict(self) -> Verdict {
  // Those only cover a Comparison that `against` made. This adds that any other is checked too:
  // it's unexplained just when the replay is wrong, a difference has no cause, or a change of
  // policy that should have shown didn't.
  claim (result is :unexplained)
    == (@actual != @replayed
      or (@actual != @intended and @wrapped.is_empty())
      or (@intended != @planned) == @changes.is_empty())

  has_overflowed = @replayed != @intended
  has_new_policy = @intended != @planned
  is_explained = @actual == @replayed
    and has_overflowed == not @blamed_overflows().is_empty()
    and has_new_policy == not @changes.is_empty()
  if not is_explained { return :unexplained }

  classify(has_overflowed, has_new_policy, @actual == @planned)
}

table classify(has_overflowed: Bool, has_new_policy: Bool, answers_agree: Bool) -> Verdict {
  false | false | _     => :same
  false | true  | _     => :policy
  true  | false | _     => :overflow
  true  | true  | false => :both
  true  | true  | true  => :masked
}

pub fn Comparison.causes(self) -> List<Cause> {
  // What wrapped is listed if the verdict blames overflow, and the changes if it blames policy.
  claim every overflow: Overflow {
    result.has(:overflow(overflow))
      == (@verdict() is :overflow | :both | :masked and @wrapped.has(overflow))
  }

  claim every change: Change {
    result.has(:policy(change))
      == (@verdict() is :policy | :both | :masked and @changes.has(change))
  }

  if @verdict() is :unexplained { return [] }

  @blamed_overflows().map(overflow => Cause.overflow(overflow))
    + @changes.map(change => Cause.policy(change))
}

// Returns what wrapped, unless it left the old module's answer as it would have been.
fn Comparison.blamed_overflows(self) -> List<Overflow> {
  if @replayed == @intended { [] } else { @wrapped }
}
