import ./dna { Code }

pub fn codes(letters: Str) -> List<Code> {
  letters.bytes.map(letter => Code.from_letter(letter) else panic("not a nucleotide code"))
}
