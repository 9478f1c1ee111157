// Rules out most places in a few vector instructions. A short piece of a primer matches by chance
// all along a genome, and checking each such place a letter at a time would take most of a run.
import ./dna { Code }

const width = 32

// Has the `bits` of each of the first letters of a pattern, and 0 past its end.
pub type Screen { bits: [u8; width] }

pub fn Screen.new(pattern: [Code]) -> Screen {
  var bits = [u8(0); width]
  for at, code in pattern.first_items(width) { bits[at] = code.bits }
  Screen { bits }
}

// Whether the pattern is sure to have more than `limit` mismatches if it's laid at `start`. Near
// the template's ends, nothing is ruled out.
pub inline fn Screen.rules_out(self, template: [u8], start: Int, limit: Int) -> Bool {
  if start < 0 or start > template.size - width { return false }

  letters = template[start..start + width]
  var count: u8 = 0
  for at in 0..width {
    count += u8(@bits[at] != 0) & u8((@bits[at] & dna.base_bit(letters[at])) == 0)
  }

  count > limit
}
