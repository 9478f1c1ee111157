// The primer pairs of one run, read from a file with a line of `NAME FORWARD REVERSE` for each.
import ./dna { Code }
import ./invalid { Invalid, Problem }

// One molecule in the tube. Pairs that list the same sequence share one Primer, which is named
// after the first of them, so that a product isn't counted once for each listing.
pub data Primer {
  name: Text,
  codes: List<Code>,
  pairs: List<Int>,  // The indexes of the pairs that list it.
}

// `forward` and `reverse` are indexes of primers.
pub data Pair { name: Text, forward: Int, reverse: Int }

pub type Panel {
  pub readonly max_expansions: Int,
  pub readonly primers: List<Primer> = [],
  pub readonly pairs: List<Pair> = [],
}
  // No primer is over the expansion limit.
  claim every primer in @primers { dna.degeneracy(primer.codes) <= @max_expansions }

type Builder {
  panel: Panel,
  pair_names: Set<Text> = Set(),
  primer_indexes: Map<List<Code>, Int> = Map(),
}

const separators = ascii_set(" \t,")

pub fn parse(text: Str, max_expansions: Int) -> Panel {
  claim if succeeds { result.max_expansions == max_expansions }

  var builder = Builder { panel: Panel { max_expansions } }
  for index, line in text.lines() {
    builder.add_line(line) catch problem { fail Invalid { line_number: index + 1, problem } }
  }

  if builder.panel.pairs.is_empty() { fail Invalid { line_number: none, problem: :no_pairs } }
  take builder.panel
}

fn Builder.add_line(edit self, line: Str) {
  if line.is_blank() or line.trim_start().starts_with("#") { return }

  fields = line.split_in(separators).filter(field => not field.is_empty())
  [name_field, forward_field, reverse_field] = fields else fail Problem.wrong_field_count
  name = invalid.read_name(name_field)
  if @pair_names.has(name) { fail Problem.duplicate_pair(name) }

  forward = read_primer("{name}.F", forward_field, @panel.max_expansions)
  reverse = read_primer("{name}.R", reverse_field, @panel.max_expansions)
  pair = Pair { name, forward: @add_primer(forward), reverse: @add_primer(reverse) }
  @pair_names.add(name)
  @panel.pairs.push(pair)
}

spec fn spells(letters: [u8], codes: [Code]) -> Bool {
  codes.size == letters.size
    and every at, letter in letters { Code.from_letter(letter) == codes[at] }
}

fn read_primer(name: Str, letters: [u8], limit: Int) -> Primer {
  // A primer is read whole, and is refused only for a wrong letter or for being over the limit.
  claim if succeeds {
    spells(letters, result.codes) and dna.degeneracy(result.codes) <= limit
  }

  claim every codes: List<Code> {
    if spells(letters, codes) { fails == (dna.degeneracy(codes) > limit) }
  }

  codes = letters.map(letter => Code.from_letter(letter) else fail Problem.not_a_nucleotide(letter))
  if not dna.expands_within(codes, limit) { fail Problem.too_ambiguous(name, limit) }
  Primer { name, codes, pairs: [] }
}

// Adds a primer of the next pair, and returns its index.
fn Builder.add_primer(edit self, take primer: Primer) -> Int {
  proved require dna.degeneracy(primer.codes) <= @panel.max_expansions

  index = @primer_indexes.get_or_insert(primer.codes, @panel.primers.size)
  if index == @panel.primers.size { @panel.primers.push(primer) }
  @panel.primers[index].pairs.push_unique(@panel.pairs.size)
  index
}
