// What a plan promises a user, said of the pieces that are printed. It's only for claims, and
// shares no code with the planner that it judges.
import ./ranges { Range, first_to_ask, is_wanted }
import ./slices { Answer, Layout, Piece, holds, pieces }

// In either order, each requested byte that exists is read once, and no other byte is read. No
// piece reaches past its slice or the end of the file. A request is refused just when none of its
// bytes exist.
pub spec fn is_exact(answer: Answer, request: [Range], layout: Layout) -> Bool {
  match answer {
    :refused => every byte: Int { not is_wanted(request, layout.file_size, byte) }
    :served(runs) => (any byte: Int { is_wanted(request, layout.file_size, byte) })
      and (every piece in pieces(runs) { is_stored(piece, layout) })
      and every byte: Int {
        pieces(runs).count(piece => holds(piece, layout.slice_size, byte))
          == Int(is_wanted(request, layout.file_size, byte))
      }
  }
}

pub spec fn is_stored(piece: Piece, layout: Layout) -> Bool {
  end = piece.offset + piece.length
  piece.slice >= 0
    and 0 <= piece.offset < end <= layout.slice_size
    and piece.slice * layout.slice_size + end <= layout.file_size
}

// Pieces come in the file's order, and those of one slice never touch.
pub spec fn ascend(listed: [Piece]) -> Bool {
  every later in 0..listed.size {
    every earlier in 0..later { precedes(listed[earlier], listed[later]) }
  }
}

// The next piece is in a later slice, or else leaves a gap after this one.
spec fn precedes(piece: Piece, next: Piece) -> Bool {
  piece.slice < next.slice
    or (piece.slice == next.slice and piece.offset + piece.length < next.offset)
}

// Pieces come range by range, as the request has them.
pub spec fn follow(listed: [Piece], request: [Range], layout: Layout) -> Bool {
  every later in 0..listed.size {
    every earlier in 0..later {
      is_due_before(listed[earlier], listed[later], request, layout)
    }
  }
}

// Pieces come in the order of their ranges, and those of one range ascend.
pub spec fn is_due_before(piece: Piece, next: Piece, request: [Range], layout: Layout) -> Bool {
  (range, next_range) = (piece_range(piece, request, layout), piece_range(next, request, layout))
  range < next_range or (range == next_range and precedes(piece, next))
}

// The same range is the first to ask for every byte of the piece.
pub spec fn has_one_range(piece: Piece, request: [Range], layout: Layout) -> Bool {
  every byte: Int {
    if holds(piece, layout.slice_size, byte) {
      first_to_ask(request, layout.file_size, byte) == piece_range(piece, request, layout)
    }
  }
}

pub spec fn piece_range(piece: Piece, request: [Range], layout: Layout) -> Int {
  first_to_ask(request, layout.file_size, piece.slice * layout.slice_size + piece.offset)
}
