// Cuts a primer into pieces, so that a search for exact matches can find a site that has
// mismatches. With one more piece than there may be mismatches, some piece of every site has none.
import ./dna { Code }

// The letters of a primer from `start`, up to but not including `end`.
pub data Piece { start: Size, end: Size } where start < end

// How much a letter narrows a search: five times the log, to base 2, of the odds against a match.
fn weight(code: Code) -> u8 {
  match code.bases.size {
    1 => 10
    2 => 5
    3 => 2
    else => 0
  }
}

// Returns pieces that don't overlap. A single piece is the whole primer. Several are about equal in
// weight and not in length, since a piece that was mostly Ns would match almost everywhere.
pub fn cut(codes: [Code], count: Int) -> List<Piece> {
  require 1 <= count <= codes.size
  claim result.size == count, every piece in result { piece.end <= codes.size }
  claim every index in 1..count { result[index - 1].end <= result[index].start }
  claim if count == 1 { result[0] == Piece { start: 0, end: codes.size } }

  if count == 1 { return [Piece { start: 0, end: codes.size }] }

  var pieces = List<Piece>(), from = 0
  for later in reverse 0..count {
    share = codes[from..].sum(code => Int(weight(code))) / (later + 1)

    // Each later piece needs at least one letter.
    piece = next_piece(codes[..codes.size - later], from, share)
    pieces.push(piece)
    from = piece.end
  }

  pieces
}

// Leaves out any Ns at the start, which would only make more sequences to search for.
fn next_piece(codes: [Code], from: Int, share: Int) -> Piece {
  require 0 <= from < codes.size
  claim from <= result.start, result.end <= codes.size

  var start = from
  while start + 1 < codes.size and codes[start] is :n { start += 1 }

  var end = start + 1, total = Int(weight(codes[start]))
  while end < codes.size and total < share {
    total += weight(codes[end])
    end += 1
  }

  Piece { start, end }
}
