// The primer pairs of one run, read from a file with a line of `NAME FORWARD REVERSE` for each.
import ./dna { Code }
import ./invalid { Invalid, Problem }
import ./lines

// One molecule in the tube. Pairs that list the same sequence share one Primer, which is named
// after the first of them, so that a product isn't counted once for each listing.
pub data Primer { name: Text, codes: List<Code> } where codes.size > 0

// `forward` and `reverse` are indexes of primers.
pub data Pair { name: Text, forward: Int, reverse: Int }

pub spec fn Pair.lists(self, primer: Int) -> Bool { @forward == primer or @reverse == primer }

pub spec fn Pair.lists_both(self, one: Int, other: Int) -> Bool { @lists(one) and @lists(other) }

// The indexes of the pairs that list both primers, in order. The two may be the same.
pub spec fn pairs_listing(pairs: [Pair], one: Int, other: Int) -> [Int] {
  range_list(0, pairs.size).filter(index => pairs[index].lists_both(one, other))
}

pub proof fn listed_once(pairs: [Pair], one: Int, other: Int, index: Int) {
  require 0 <= index < pairs.size
  claim pairs_listing(pairs, one, other).count_of(index) == Int(pairs[index].lists_both(one, other))

  // Without these steps, the proof takes a long search.
  last = pairs.size - 1
  one_more_pair(pairs[..last], pairs[last], one, other)
  prove pairs == pairs[..last] + [pairs[last]]
  if index < last { listed_once(pairs[..last], one, other, index) }
}

proof fn one_more_pair(pairs: [Pair], pair: Pair, one: Int, other: Int) {
  claim pairs_listing(pairs + [pair], one, other)
    == pairs_listing(pairs, one, other)
      + if pair.lists_both(one, other) { [pairs.size] } else { [] }

  prove range_list(0, pairs.size + 1) == range_list(0, pairs.size) + [pairs.size]
  prove range_list(0, pairs.size).filter(index => (pairs + [pair])[index].lists_both(one, other))
    == pairs_listing(pairs, one, other)
}

pub type Panel {
  pub readonly max_expansions: Int,
  pub readonly primers: List<Primer> = [],
  pub readonly pairs: List<Pair> = [],
  pairs_by_primers: Map<(Int, Int), List<Int>> = Map(),
}
  // No primer is over the expansion limit.
  claim every primer in @primers { dna.degeneracy(primer.codes) <= @max_expansions }
  // No sequence is in the tube twice, so no product is counted twice.
  claim every i in 0..@primers.size {
    every j in 0..i { @primers[i].codes != @primers[j].codes }
  }
  // The pairs and the primers agree on which belongs to which.
  claim every pair in @pairs {
    0 <= pair.forward < @primers.size and 0 <= pair.reverse < @primers.size
  }
  claim every one: Int {
    every other: Int {
      (@pairs_by_primers.get((one, other)) else []) == pairs_listing(@pairs, one, other)
    }
  }

pub fn Panel.pairs_with(self, one: Int, other: Int) -> List<Int> {
  claim result == pairs_listing(@pairs, one, other)

  @pairs_by_primers.get((one, other)) else []
}

fn Panel.add_pair(edit self, take pair: Pair) {
  proved require 0 <= pair.forward < @primers.size, 0 <= pair.reverse < @primers.size
  claim @pairs == old @pairs + [old pair]
  claim @primers == old @primers

  Pair { forward, reverse, .. } = pair
  @pairs_by_primers.get_or_insert((forward, forward), []).push(@pairs.size)
  if reverse != forward {
    @pairs_by_primers.get_or_insert((forward, reverse), []).push(@pairs.size)
    @pairs_by_primers.get_or_insert((reverse, forward), []).push(@pairs.size)
    @pairs_by_primers.get_or_insert((reverse, reverse), []).push(@pairs.size)
  }

  prove every one: Int {
    every other: Int {
      (@pairs_by_primers.get((one, other)) else []) == pairs_listing(@pairs + [pair], one, other)
    }
  } by {
    one_more_pair(@pairs, pair, one, other)
  }

  @pairs.push(pair)
}

type Builder {
  panel: Panel,
  pair_names: Set<Text> = Set(),
  primer_indexes: Map<List<Code>, Int> = Map(),
}
  claim every index, primer in @panel.primers { @primer_indexes.get(primer.codes) == index }
  claim every codes, index in @primer_indexes {
    @panel.primers.get(index) is some(primer) and primer.codes == codes
  }

pub fn parse(text: Str, max_expansions: Int) -> Panel {
  claim if succeeds { result.max_expansions == max_expansions }

  var builder = Builder { panel: Panel { max_expansions } }
  for index, line in text.lines() {
    unmarked = line[lines.text_start(line)..]
    builder.add_line(unmarked) catch problem { fail Invalid { line_number: index + 1, problem } }
  }

  if builder.panel.pairs.is_empty() { fail Invalid { line_number: none, problem: :no_pairs } }
  take builder.panel
}

spec fn unpadded(text: [u8]) -> [u8] { text.trim_chars(lines.blanks) }

// Whether `field` is all that's between two of the line's separators. Between commas, it also has
// to be in this column.
spec fn is_whole_field(field: [u8], column: Size, line: [u8]) -> Bool {
  row = unpadded(line)
  if row.has(',') {
    row.parts(',').get(column) is some(cell) and unpadded(cell) == field
  } else {
    row.parts(if row.has('\t') { '\t' } else { ' ' }).any(cell => unpadded(cell) == field)
  }
}

fn Builder.add_line(edit self, line: Str) {
  // A name or a primer is never a part of a field, and never from past an empty cell.
  claim before Builder.add_pair(_, name, forward, reverse) {
    is_whole_field(name, 0, line)
      and is_whole_field(forward, 1, line)
      and is_whole_field(reverse, 2, line)
  }

  lines.check_one_line(line.trim())
  if line.is_blank() or line.trim_start().starts_with("#") { return }

  fields = split_fields(line)
  filled = fields.count(field => not field.is_empty())
  if filled == 0 { return }
  if filled != 3 or fields[..3].any(field => field.is_empty()) { fail Problem.wrong_field_count }
  if fields.any(field => field.find_in(lines.blanks) is not none) { fail Problem.blank_in_field }

  name = lines.read_name(fields[0])
  if @pair_names.has(name) { fail Problem.duplicate_pair(name) }
  @add_pair(name, fields[1], fields[2])
  @pair_names.add(name)
}

// A line has one kind of separator. Only commas keep an empty field, since tabs and spaces are also
// used to line up columns.
fn split_fields(line: Str) -> List<Str> {
  claim every column, field in result { is_whole_field(field, column, line) }

  row = line.trim_chars(lines.blanks)
  if row.has(',') { return split_and_trim(row, ',') }
  split_and_trim(row, if row.has('\t') { '\t' } else { ' ' }).filter(field => not field.is_empty())
}

fn split_and_trim(row: Str, separator: Ascii) -> List<Str> {
  row.split(separator).map(field => field.trim_chars(lines.blanks))
}

fn Builder.add_pair(edit self, name: Str, forward_letters: [u8], reverse_letters: [u8]) {
  // The new pair's name and primers are the ones that were written, and earlier pairs keep theirs.
  claim if succeeds {
    @panel.pairs.last() is some(pair)
      and @panel.pairs == old @panel.pairs + [pair]
      and pair.name == name
      and spells(forward_letters, @panel.primers[pair.forward].codes)
      and spells(reverse_letters, @panel.primers[pair.reverse].codes)
  }

  claim @panel.keeps_primers_of(old @panel)

  // A pair with valid letters is refused just when one of its primers is over the user's limit.
  claim every forward_codes: List<Code> {
    every reverse_codes: List<Code> {
      if spells(forward_letters, forward_codes) and spells(reverse_letters, reverse_codes) {
        fails
          == (max(dna.degeneracy(forward_codes), dna.degeneracy(reverse_codes))
            > @panel.max_expansions)
      }
    }
  }

  forward = @add_primer("{name}.F", forward_letters)
  reverse = @add_primer("{name}.R", reverse_letters)
  @panel.add_pair(Pair { name, forward, reverse })
}

spec fn Panel.keeps_primers_of(self, earlier: Panel) -> Bool {
  earlier.primers.size <= @primers.size
    and every index, primer in earlier.primers { @primers[index].codes == primer.codes }
}

// Returns the index of the primer, which is added unless the panel has its sequence already.
fn Builder.add_primer(edit self, name: Str, letters: [u8]) -> Int {
  claim if succeeds {
    @panel.primers.get(result) is some(primer) and spells(letters, primer.codes)
  }

  claim @panel.keeps_primers_of(old @panel)

  codes = read_codes(name, letters, @panel.max_expansions)
  if @primer_indexes.get(codes) is some(index) { return index }
  @primer_indexes[codes] = @panel.primers.size
  @panel.primers.push(Primer { name, codes })
  @panel.primers.size - 1
}

spec fn spells(letters: [u8], codes: [Code]) -> Bool {
  codes.size == letters.size
    and every at, letter in letters { Code.from_letter(letter) == codes[at] }
}

fn read_codes(name: Str, letters: [u8], limit: Int) -> List<Code> {
  // A primer is read whole, and is refused only for a wrong letter or for being over the limit.
  claim if succeeds { spells(letters, result) and dna.degeneracy(result) <= limit }

  claim every codes: List<Code> {
    if spells(letters, codes) { fails == (dna.degeneracy(codes) > limit) }
  }

  codes = letters.map(letter => Code.from_letter(letter) else fail Problem.not_a_nucleotide(letter))
  if not dna.expands_within(codes, limit) { fail Problem.too_ambiguous(name, limit) }
  codes
}
