// Cuts a primer into pieces, so that a search for exact matches can find a site that has
// mismatches. With one more piece than there may be mismatches, some piece of every site has none.
// A very ambiguous piece is then narrowed, since any part of it also matches where the whole does.
import ./binding { Strand }
import ./dna { Code }

// The letters of a primer from `start`, up to but not including `end`.
pub data Piece { start: Size, end: Size } where start < end

// Whether the pieces are in order, don't overlap, and end by `end`.
pub spec fn are_apart(pieces: [Piece], end: Int) -> Bool {
  every index, piece in pieces {
    piece.end <= end and (index == 0 or pieces[index - 1].end <= piece.start)
  }
}

// If the last piece has a difference, too few are left for each of the others to have one.
pub proof fn some_piece_matches(pieces: [Piece], codes: [Code], letters: [u8], end: Int) {
  require are_apart(pieces, end), dna.differences(codes, letters, 0, end) < pieces.size
  claim any piece in pieces { dna.differences(codes, letters, piece.start, piece.end) == 0 }

  last = pieces[pieces.size - 1]
  if dna.differences(codes, letters, last.start, last.end) > 0 {
    dna.differences_add_up(codes, letters, 0, last.start, last.end)
    some_piece_matches(pieces[..pieces.size - 1], codes, letters, last.start)
  }
}

// How much a letter narrows a search: five times the log, to base 2, of the odds against a match.
fn weight(code: Code) -> u8 {
  match code.bases.size {
    1 => 10
    2 => 5
    3 => 2
    else => 0
  }
}

fn total_weight(codes: [Code]) -> Int { codes.sum(code => Int(weight(code))) }

// Returns pieces that don't overlap. A single piece is the whole primer. Several are about equal in
// weight and not in length, since a piece that was mostly Ns would match almost everywhere.
pub fn cut(codes: [Code], count: Int) -> List<Piece> {
  require 1 <= count <= codes.size
  claim result.size == count, are_apart(result, codes.size)
  claim if count == 1 { result[0] == Piece { start: 0, end: codes.size } }

  if count == 1 { return [Piece { start: 0, end: codes.size }] }

  var pieces = List<Piece>(), from = 0
  for later in reverse 0..count {
    invariant pieces.size == count - later, are_apart(pieces, from), 0 <= from <= codes.size - later

    share = total_weight(codes[from..]) / (later + 1)

    // Each later piece needs at least one letter.
    piece = next_piece(codes[..codes.size - later], from, share)
    pieces.push(piece)
    from = piece.end
  }

  pieces
}

// Ns at the start of a piece would only make more sequences to search for. The last letter is kept.
fn skip_ns(codes: [Code], from: Int) -> Int {
  require 0 <= from < codes.size
  claim from <= result < codes.size

  var start = from
  while start + 1 < codes.size and codes[start] is :n { start += 1 }
  start
}

fn next_piece(codes: [Code], from: Int, share: Int) -> Piece {
  require 0 <= from < codes.size
  claim from <= result.start, result.end <= codes.size

  start = skip_ns(codes, from)
  var end = start + 1, total = Int(weight(codes[start]))
  while end < codes.size and total < share {
    total += weight(codes[end])
    end += 1
  }

  Piece { start, end }
}

// How many sequences a piece may stand for, and still be searched for whole.
pub type Budget = Int where it >= 1

// A piece always keeps one letter, even if there's no room for it. At worst that's an N, which
// stands for four sequences of one letter each.
pub const max_letter_cost = 4

// The weight of 16 plain bases, which match by chance about once in a human genome.
const ample_weight = 160

// How many letters it takes to write out every sequence that the piece stands for.
pub spec fn Piece.cost(self, codes: [Code]) -> Int {
  part = codes.slice(@start, @end) else return 0
  dna.degeneracy(part) * part.size
}

// How many letters a budget's worth of the piece's sequences have. A part of the piece has to fit
// in the same room, so a shorter one may stand for more sequences than the budget.
fn Piece.room(self, budget: Budget) -> Int { budget * (@end - @start) }

// Returns the whole piece if that's within the budget, and otherwise a part of it that narrows a
// search well. Of those that are ample, it's the nearest to the primer's 3' end, since a whole
// panel may share an adapter at the other.
pub fn Piece.narrowed(self, pattern: [Code], strand: Strand, budget: Budget) -> Piece {
  require @end <= pattern.size
  claim @start <= result.start, result.end <= @end
  claim result.cost(pattern) <= max(budget * (@end - @start), max_letter_cost)

  if dna.expands_within(pattern[@start..@end], budget) { return self }

  room = @room(budget)
  var best = part_from(pattern[..@end], @start, room)
  for from in @start + 1..@end {
    // A plain base narrows a search without adding a sequence, so it's not worth leaving out.
    // Trying each start in a run of them would also read that run once for each of its letters.
    if pattern[from - 1].bases.size == 1 { continue }

    part = part_from(pattern[..@end], from, room)
    if part.rank(pattern, strand) > best.rank(pattern, strand) { best = part }
  }

  best
}

fn Piece.rank(self, pattern: [Code], strand: Strand) -> (Int, Int) {
  nearness = if strand is :forward { @end } else { -@start }
  (min(total_weight(pattern[@start..@end]), ample_weight), nearness)
}

// Takes letters while there's room for their sequences. A part that's ample only goes on if it's
// plain. It always has one letter, and Ns at either end are left out.
fn part_from(codes: [Code], from: Int, room: Int) -> Piece {
  require 0 <= from < codes.size
  claim from <= result.start,
    result.end <= codes.size,
    result.cost(codes) <= max(room, max_letter_cost)

  start = skip_ns(codes, from)
  var part = Piece { start, end: start + 1 }, count = 1, total = 0
  for at in start..codes.size {
    invariant count == dna.degeneracy(codes[start..at]),
      part.cost(codes) <= max(room, max_letter_cost)

    code = codes[at]
    count *= code.bases.size
    if count * (at + 1 - start) > room or (total >= ample_weight and count > 1) { break }
    total += weight(code)
    if code is not :n { part = Piece { start, end: at + 1 } }
  }

  part
}
