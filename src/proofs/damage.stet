// Lemmas that carry what's true of each position over to the counts.
part of damage

spec fn reads_below(read: [Piece], slice_size: Int, limit: Int) -> Int {
  range_list(0, limit).sum(position => times_held(read, slice_size, position))
}

proof fn one_more_piece(read: [Piece], piece: Piece, slice_size: Int, limit: Int) {
  require is_within_horizon(piece, slice_size), limit >= 0

  spec start = piece.slice * slice_size + piece.offset
  claim reads_below(read + [piece], slice_size, limit)
    == reads_below(read, slice_size, limit) + max(min(limit - start, piece.length), 0)

  decreases limit

  if limit > 0 { one_more_piece(read, piece, slice_size, limit - 1) }
}

proof fn no_pieces_read_nothing(read: [Piece], slice_size: Int, limit: Int) {
  require read.size == 0
  claim reads_below(read, slice_size, limit) == 0
}

proof fn reads_add_up_to_lengths(read: [Piece], slice_size: Int) {
  require every piece in read { is_within_horizon(piece, slice_size) }
  claim reads_below(read, slice_size, horizon) == read.sum(piece => piece.length)

  if read.last() is some(last) {
    reads_add_up_to_lengths(read[..read.size - 1], slice_size)
    one_more_piece(read[..read.size - 1], last, slice_size, horizon)
  } else {
    no_pieces_read_nothing(read, slice_size, horizon)
  }
}

proof fn differences_give_the_counts(
  layout: Layout,
  request: [Range],
  runs: [Run],
  wanted: [Stretch],
  file: [Stretch],
  everywhere: [Stretch],
  limit: Int,
) {
  require 0 <= limit <= horizon
  require every position: Position {
    is_covered(wanted, position) == is_wanted(request, layout.file_size, position)
  }

  require every position: Position { is_covered(file, position) == (position < layout.file_size) }
  require every position: Position { is_covered(everywhere, position) == (position < horizon) }

  spec read = pieces(runs)
  spec delivered = read_below(runs, layout.slice_size, wanted, limit)
  spec in_file = read_below(runs, layout.slice_size, file, limit)
  spec distinct = read_below(runs, layout.slice_size, everywhere, limit)
  claim missing_below(layout, request, read, limit) == covered_below(wanted, limit) - delivered
  claim stray_below(layout, request, read, limit) == in_file - delivered
  claim beyond_below(layout, read, limit) == distinct - in_file
  claim repeated_below(layout, read, limit)
    == reads_below(read, layout.slice_size, limit) - distinct

  decreases limit

  if limit > 0 {
    differences_give_the_counts(layout, request, runs, wanted, file, everywhere, limit - 1)
    prove is_read(runs, layout.slice_size, limit - 1)
      == (times_held(read, layout.slice_size, limit - 1) > 0)
  }
}

proof fn reads_balance_below(layout: Layout, request: [Range], read: [Piece], limit: Int) {
  require limit >= 0
  claim reads_below(read, layout.slice_size, limit)
    == wanted_below(layout, request, min(limit, layout.file_size))
      - missing_below(layout, request, read, limit)
      + stray_below(layout, request, read, limit)
      + beyond_below(layout, read, limit)
      + repeated_below(layout, read, limit)
  decreases limit

  if limit > 0 { reads_balance_below(layout, request, read, limit - 1) }
}

proof fn every_read_is_accounted_for(layout: Layout, request: [Range], read: [Piece]) {
  require every piece in read { is_within_horizon(piece, layout.slice_size) }
  claim read.sum(piece => piece.length)
    == wanted_below(layout, request, layout.file_size)
      - missing_below(layout, request, read, horizon)
      + stray_below(layout, request, read, horizon)
      + beyond_below(layout, read, horizon)
      + repeated_below(layout, read, horizon)

  reads_add_up_to_lengths(read, layout.slice_size)
  reads_balance_below(layout, request, read, horizon)
}

proof fn no_counts_means_no_harm(layout: Layout, request: [Range], read: [Piece], limit: Int) {
  require 0 <= limit <= horizon

  spec missing = missing_below(layout, request, read, limit)
  spec stray = stray_below(layout, request, read, limit)
  spec beyond = beyond_below(layout, read, limit)
  spec repeated = repeated_below(layout, read, limit)
  claim missing >= 0 and stray >= 0 and beyond >= 0 and repeated >= 0
  claim (missing + stray + beyond + repeated == 0) == every position in 0..limit {
    times_held(read, layout.slice_size, position)
      == Int(is_wanted(request, layout.file_size, position))
  }

  decreases limit

  if limit > 0 { no_counts_means_no_harm(layout, request, read, limit - 1) }
}
