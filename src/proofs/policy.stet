// Lemmas that carry what's true of the ranges over to their clipped spans.
part of policy

spec fn collide(one: Span, other: Span, slice_size: Positive) -> Bool {
  (start, end) = (max(one.start, other.start), min(one.end, other.end))
  start < end or (start == end and end % slice_size != 0)
}

spec fn any_collide(spans: [Span], slice_size: Positive) -> Bool {
  any later in 0..spans.size {
    any earlier in 0..later { collide(spans[earlier], spans[later], slice_size) }
  }
}

proof fn clipping_keeps_collisions(request: [Range], layout: Layout) {
  spec spans = request.filter_map(range => clip(range, layout.file_size))
  claim any_collide(spans, layout.slice_size) == applies(:join, layout, request)
}

spec fn any_backward(spans: [Span]) -> Bool {
  any later in 0..spans.size {
    any earlier in 0..later { spans[later].start < spans[earlier].start }
  }
}

proof fn clipping_keeps_order(request: [Range], layout: Layout) {
  spec spans = request.filter_map(range => clip(range, layout.file_size))
  claim any_backward(spans) == applies(:sort, layout, request)

  if request.last() is some(last) {
    before = request[..request.size - 1]
    clipping_keeps_order(before, layout)
  }
}

proof fn clipping_keeps_ranges_with_bytes(request: [Range], layout: Layout) {
  spec served = request.filter(range => clip(range, layout.file_size) is not none)
  spec spans = request.filter_map(range => clip(range, layout.file_size))
  claim (spans.size > 0) == any range in request { has_bytes(range, layout.file_size) }
  claim (served.size < request.size)
    == any range in request { not has_bytes(range, layout.file_size) }
  claim served.any(range => overhangs(range, layout.file_size)) == applies(:clip, layout, request)
  claim served.any(range => range is :onward(_) | :suffix(_)) == any range in request {
    has_bytes(range, layout.file_size) and range is not :between(_, _)
  }

  // Each claim follows quickly from this, and only after a long search without it.
  prove every range in request {
    (clip(range, layout.file_size) is not none) == has_bytes(range, layout.file_size)
  }
}
