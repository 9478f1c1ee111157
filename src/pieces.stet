// Cuts a primer into pieces, so that a search for exact matches can find a site that has
// mismatches. With one more piece than there may be mismatches, some piece of every site has none.
import ./dna { Code }

// The letters of a primer from `start`, up to but not including `end`.
pub data Piece { start: Size, end: Size } where start < end

// Whether the pieces are in order, don't overlap, and end by `end`.
pub spec fn are_apart(pieces: [Piece], end: Int) -> Bool {
  every index, piece in pieces {
    piece.end <= end and (index == 0 or pieces[index - 1].end <= piece.start)
  }
}

// If the last piece has a difference, too few are left for each of the others to have one.
pub proof fn some_piece_matches(pieces: [Piece], codes: [Code], letters: [u8], end: Int) {
  require are_apart(pieces, end), dna.differences(codes, letters, 0, end) < pieces.size
  claim any piece in pieces { dna.differences(codes, letters, piece.start, piece.end) == 0 }

  last = pieces[pieces.size - 1]
  if dna.differences(codes, letters, last.start, last.end) > 0 {
    dna.differences_add_up(codes, letters, 0, last.start, last.end)
    some_piece_matches(pieces[..pieces.size - 1], codes, letters, last.start)
  }
}

// How much a letter narrows a search: five times the log, to base 2, of the odds against a match.
fn weight(code: Code) -> u8 {
  match code.bases.size {
    1 => 10
    2 => 5
    3 => 2
    else => 0
  }
}

// Returns pieces that don't overlap. A single piece is the whole primer. Several are about equal in
// weight and not in length, since a piece that was mostly Ns would match almost everywhere.
pub fn cut(codes: [Code], count: Int) -> List<Piece> {
  require 1 <= count <= codes.size
  claim result.size == count, are_apart(result, codes.size)
  claim if count == 1 { result[0] == Piece { start: 0, end: codes.size } }

  if count == 1 { return [Piece { start: 0, end: codes.size }] }

  var pieces = List<Piece>(), from = 0
  for later in reverse 0..count {
    invariant pieces.size == count - later, are_apart(pieces, from), 0 <= from <= codes.size - later

    share = codes[from..].sum(code => Int(weight(code))) / (later + 1)

    // Each later piece needs at least one letter.
    piece = next_piece(codes[..codes.size - later], from, share)
    pieces.push(piece)
    from = piece.end
  }

  pieces
}

// Leaves out any Ns at the start, which would only make more sequences to search for.
fn next_piece(codes: [Code], from: Int, share: Int) -> Piece {
  require 0 <= from < codes.size
  claim from <= result.start, result.end <= codes.size

  var start = from
  while start + 1 < codes.size and codes[start] is :n { start += 1 }

  var end = start + 1, total = Int(weight(codes[start]))
  while end < codes.size and total < share {
    total += weight(codes[end])
    end += 1
  }

  Piece { start, end }
}
