// Cuts a primer into pieces, so that a search for exact matches can find a site that has
// mismatches. With one more piece than there may be mismatches, some piece of every site has none.
import ./dna { Code }

// The letters of a primer from `start`, up to but not including `end`.
pub data Piece { start: Size, end: Size } where start < end

// Returns pieces that don't overlap. A single piece is the whole primer.
pub fn cut(codes: [Code], count: Int) -> List<Piece> {
  require 1 <= count <= codes.size
  claim result.size == count, every piece in result { piece.end <= codes.size }
  claim every index in 1..count { result[index - 1].end <= result[index].start }
  claim if count == 1 { result[0] == Piece { start: 0, end: codes.size } }

  List.filled_by(count, index => Piece {
    start: codes.size * index / count,
    end: codes.size * (index + 1) / count,
  })
}
