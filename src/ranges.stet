// Works out which bytes of a file a request asks for, by clipping its ranges and joining them.
import ./slices { Natural }

// FIRST-LAST, which includes both ends, FIRST- or -COUNT.
pub type Range = between(u64, u64) | onward(u64) | suffix(u64)

// The bytes of a file from start up to end, but not including it. The planner relies on there being
// at least one. What the old module reads may not fit in these, so an audit uses coverage.Stretch.
pub data Span { start: Natural, end: Natural } where start < end

pub spec fn asks_for(range: Range, file_size: Int, byte: Int) -> Bool {
  match range {
    :between(first, last) => first <= byte <= last
    :onward(first) => first <= byte
    :suffix(count) => file_size - count <= byte
  }
}

// Whether a byte exists and is requested.
pub spec fn is_wanted(request: [Range], file_size: Int, byte: Int) -> Bool {
  0 <= byte < file_size and any range in request { asks_for(range, file_size, byte) }
}

// The position of the first range that asks for a byte, or the request's size if none does.
pub spec fn first_to_ask(request: [Range], file_size: Int, byte: Int) -> Int {
  request.find_where(range => asks_for(range, file_size, byte)) else request.size
}

pub spec fn is_in(span: Span, byte: Int) -> Bool { span.start <= byte < span.end }

pub spec fn is_in_any(spans: [Span], byte: Int) -> Bool {
  any span in spans { is_in(span, byte) }
}

pub spec fn ascend_with_gaps(spans: [Span]) -> Bool {
  every later in 0..spans.size {
    every earlier in 0..later { spans[earlier].end < spans[later].start }
  }
}

pub fn wanted_spans(request: [Range], file_size: Natural) -> List<Span> {
  claim every byte: Int {
    is_in_any(result, byte) == is_wanted(request, file_size, byte)
  }

  claim ascend_with_gaps(result)

  var spans = request.filter_map(range => clip(range, file_size))
  spans.sort_by_int(span => span.start)
  join(spans)
}

// Returns each range's share of the file, which is the bytes that it's the first to ask for.
pub fn shares(request: [Range], file_size: Natural) -> List<List<Span>> {
  claim result.size == request.size
  claim every at, share in result { is_share(share, at, request, file_size) }

  var unshared = wanted_spans(request, file_size), found = List<List<Span>>()
  for at, range in request {
    // What's left is the wanted bytes that no range so far has asked for.
    invariant every byte: Int {
      is_in_any(unshared, byte)
        == (is_wanted(request, file_size, byte) and first_to_ask(request, file_size, byte) >= at)
    }

    found.push(
      if clip(range, file_size) is some(span) { take_out(edit unshared, span) } else { [] }
    )
  }

  found
}

pub spec fn is_share(spans: [Span], at: Int, request: [Range], file_size: Int) -> Bool {
  ascend_with_gaps(spans) and every byte: Int {
    is_in_any(spans, byte)
      == (is_wanted(request, file_size, byte) and first_to_ask(request, file_size, byte) == at)
  }
}

// Removes from the spans whatever they have in common with the wanted one, and returns it.
fn take_out(edit spans: List<Span>, wanted: Span) -> List<Span> {
  proved require ascend_with_gaps(spans)
  claim every byte: Int {
    is_in_any(result, byte) == (is_in_any(old spans, byte) and is_in(wanted, byte))
  }

  claim every byte: Int {
    is_in_any(spans, byte) == (is_in_any(old spans, byte) and not is_in(wanted, byte))
  }

  claim ascend_with_gaps(result) and ascend_with_gaps(spans)

  from = spans.partition_point(span => span.end <= wanted.start)
  to = spans.partition_point(span => span.start < wanted.end)
  if from == to { return [] }

  taken = spans[from..to].map(span => Span {
    start: max(span.start, wanted.start),
    end: min(span.end, wanted.end),
  })

  // Only the first and the last of those can stick out.
  (start, end) = (spans[from].start, spans[to - 1].end)
  spans.remove_range(from, to)
  if wanted.end < end { spans.insert(from, Span { start: wanted.end, end }) }
  if start < wanted.start { spans.insert(from, Span { start, end: wanted.start }) }
  taken
}

// Returns the part of a range that exists, if any does.
pub fn clip(range: Range, file_size: Natural) -> Span? {
  claim every byte: Int {
    (result is some(span) and is_in(span, byte))
      == (0 <= byte < file_size and asks_for(range, file_size, byte))
  }

  size = u64(file_size)
  (start, end) = match range {
    :between(first, last) => (first, if last < size { last + 1 } else { size })
    :onward(first) => (first, size)
    :suffix(count) => (size - min(count, size), size)
  }

  if start < end { Span { start: Int(start), end: Int(end) } } else { none }
}

// Joins the spans that overlap or touch.
fn join(spans: [Span]) -> List<Span> {
  proved require every later in 0..spans.size {
    every earlier in 0..later { spans[earlier].start <= spans[later].start }
  }

  claim every byte: Int { is_in_any(result, byte) == is_in_any(spans, byte) }
  claim ascend_with_gaps(result)

  var joined = List<Span>()
  for at, span in spans {
    // The joined spans hold the same bytes as the spans seen so far.
    invariant every byte: Int { is_in_any(joined, byte) == is_in_any(spans[..at], byte) }

    // The next span starts too late to reach any joined span but the last.
    invariant if joined.last() is some(last) and at < spans.size { last.start <= spans[at].start }

    if joined.last() is some(last) and span.start <= last.end {
      joined[joined.size - 1] = Span { start: last.start, end: max(last.end, span.end) }
    } else {
      joined.push(span)
    }
  }

  joined
}
