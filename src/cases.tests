// Draws random inputs for the whole command, and runs it on them.
import random
import server/scenarios { CommandResult }
import ./command { run_on }
import ./model { Limits, Pair, bases_of, code_letters, other_strand }

pub data Case {
  pairs: List<Pair>,
  templates: List<Text>,
  limits: Limits,
  max_expansions: Int? = none,
}

// Each run writes the two files anew, with other spacing and spelling. It has to succeed unless the
// templates have no bases at all.
pub fn Case.run(self, edit rng: random.Rng, more_options: Str = "") -> CommandResult {
  primers = primer_file(edit rng, @pairs)
  templates = fasta_file(edit rng, @templates)
  result = run_on(primers, templates, "{@options()} {more_options}")
  expect result.exit_code == Int(@templates.all(template => template.is_empty()))
  result
}

fn Case.options(self) -> Text {
  Limits { min, max, mismatches, exact_end, is_circular } = @limits
  var options =
    "--min-size {min} --max-size {max} --mismatches {mismatches} --exact-end {exact_end}"
  if is_circular { options.add(" --circular") }
  if @max_expansions is some(limit) { options.add(" --max-expansions {limit}") }
  options
}

pub fn draw(edit rng: random.Rng, letters: Str, size: Int) -> Text {
  List.filled_by(size, _ => letters[rng.below(letters.size)]).utf8_lossy()
}

fn pick(edit rng: random.Rng, choices: [Str]) -> Text { choices[rng.below(choices.size)] }

// Writes some of the letters in lower case, and some of the Ts as U.
fn respelled(edit rng: random.Rng, letters: Str) -> Text {
  letters.bytes
    .map(letter => {
      base: u8 = if letter == 'T' and rng.below(4) == 0 { 'U' } else { letter }
      if rng.below(2) == 0 { base.lower_ascii() } else { base }
    })
    .utf8_lossy()
}

pub fn primer_file(edit rng: random.Rng, pairs: [Pair]) -> Text {
  var text = ""
  for pair in pairs {
    fields = [pair.name, respelled(edit rng, pair.forward), respelled(edit rng, pair.reverse)]
    separator = pick(edit rng, [" ", "  ", "\t", "\t \t", ",", " ,\t"])
    start = pick(edit rng, ["", "\t", "\u{feff}"])
    end = pick(edit rng, ["", "\t", separator.repeat(2)])
    text.add("{start}{fields.join(separator)}{end}\n")
  }

  text
}

const line_breaks: List<Text> = ["\n", "\n", "\r\n", " \n\n", "\n;ACGT\n", " ", "\t"]

fn fasta_file(edit rng: random.Rng, templates: [Text]) -> Text {
  width = 1 + rng.below(20)
  var text = ""
  for index, template in templates {
    start = pick(edit rng, [">", "> ", "\u{feff}>"])
    gap = pick(edit rng, [" ", "\t", " \t "])
    text.add("\n{start}t{index}{gap}clone{gap}{index}{pick(edit rng, ["", gap])}\n")
    for line in template.bytes.chunks(width) {
      text.add(line.utf8_lossy() + line_breaks[rng.below(line_breaks.size)])
    }
  }

  text
}

// Drawing the primers from a pool makes pairs share them.
fn draw_pairs(edit rng: random.Rng, pool: [Text]) -> List<Pair> {
  List.filled_by(1 + rng.below(3), index => Pair {
    name: "p{index}",
    forward: pool[rng.below(pool.size)],
    reverse: pool[rng.below(pool.size)],
  })
}

// Primers this short bind often, so their sites overlap and nest.
pub fn draw_short_pairs(edit rng: random.Rng) -> List<Pair> {
  pool = List.filled_by(5, _ => {
    size = 1 + rng.below(4)
    draw(edit rng, "ACGTACGT{code_letters}", size)
  })

  draw_pairs(edit rng, pool)
}

const template_letters = "{"ACGT".repeat(16)}{code_letters}X"

pub fn draw_short_case(edit rng: random.Rng, mismatches: Int) -> Case {
  pairs = draw_short_pairs(edit rng)
  templates = List.filled_by(1 + rng.below(3), _ => {
    size = rng.below(30)
    letters = draw(edit rng, template_letters, size)
    respelled(edit rng, letters)
  })

  min = rng.below(12)
  max = min + rng.below(20)
  Case { pairs, templates, limits: Limits { min, max, mismatches, exact_end: rng.below(5) } }
}

fn with_letter_changed(edit rng: random.Rng, text: Str, letters: Str) -> Text {
  at = rng.below(text.size)
  text[..at] + draw(edit rng, letters, 1) + text[at + 1..]
}

// Has 5 to 70 bases, of which up to two are ambiguous.
fn draw_long_primer(edit rng: random.Rng) -> Text {
  size = 5 + rng.below(66)
  var primer = draw(edit rng, "ACGT", size)
  for _ in 0..2 { primer = with_letter_changed(edit rng, primer, code_letters) }
  primer
}

// A long primer never binds by chance, so this makes a site on either strand, or a near miss.
fn draw_site(edit rng: random.Rng, primer: Str, mismatches: Int) -> Text {
  var site = primer.bytes.map(code => draw(edit rng, bases_of(code), 1)).join("")
  for _ in 0..rng.below(mismatches + 1) + Int(rng.below(4) == 0) {
    site = with_letter_changed(edit rng, site, "ACGTACGT{code_letters}X")
  }

  if rng.below(2) == 0 { site } else { other_strand(site).utf8_lossy() }
}

pub fn draw_long_case(edit rng: random.Rng, mismatches: Int) -> Case {
  pool = List.filled_by(3, _ => draw_long_primer(edit rng))
  draw_planted_case(edit rng, pool, mismatches)
}

pub fn draw_planted_case(edit rng: random.Rng, pool: [Text], mismatches: Int) -> Case {
  pairs = draw_pairs(edit rng, pool)
  templates = List.filled_by(1 + rng.below(2), _ => {
    var letters = ""
    for _ in 0..rng.below(7) {
      primer = pool[rng.below(pool.size)]
      gap = rng.below(4)
      letters.add(draw_site(edit rng, primer, mismatches) + draw(edit rng, template_letters, gap))
    }

    respelled(edit rng, letters)
  })

  min = rng.below(80)
  max = min + rng.below(300)
  exact_end = rng.below(if rng.below(4) == 0 { 72 } else { 5 })
  Case { pairs, templates, limits: Limits { min, max, mismatches, exact_end } }
}

// Up to 31 letters are ambiguous, in runs or scattered. With 32 Ns, no limit would be high enough.
pub fn draw_ambiguous_primer(edit rng: random.Rng) -> Text {
  size = 12 + rng.below(59)
  letters = pick(edit rng, ["N", "NNNRYB", code_letters])
  var primer = draw(edit rng, "ACGT", size), count = rng.below(min(32, size - 5))
  while count > 0 {
    run = if rng.below(2) == 0 { 1 } else { 1 + rng.below(count) }
    at = rng.below(size - run + 1)
    primer = primer[..at] + draw(edit rng, letters, run) + primer[at + run..]
    count -= run
  }

  primer
}

pub fn recut(template: Str, cut: Int) -> Text { template[cut..] + template[..cut] }

pub fn draw_cut(edit rng: random.Rng, template: Str) -> Int { rng.below(template.size + 1) }

// Each circle is cut anew, so that a long primer's site can lie across the origin.
pub fn draw_circular_case(edit rng: random.Rng, has_long_primers: Bool) -> Case {
  mismatches = if rng.below(2) == 0 { 0 } else { 1 + rng.below(3) }
  Case { pairs, templates, limits, .. } = if has_long_primers {
    draw_long_case(edit rng, mismatches)
  } else {
    draw_short_case(edit rng, mismatches)
  }

  Case {
    pairs,
    templates: templates.map(template => recut(template, draw_cut(edit rng, template))),
    limits: Limits { ..limits, is_circular: true },
  }
}
