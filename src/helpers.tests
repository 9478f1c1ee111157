// What the tests of single modules share. Those of the whole command share command.tests.
import ./binding { MismatchLimit, Tolerance }
import ./dna { Code }
import ./finder { Finder }
import ./panel { Panel }
import ./sites { Site, Sites }

pub fn codes(letters: Str) -> List<Code> {
  letters.bytes.map(letter => Code.from_letter(letter) else panic("not a nucleotide code"))
}

pub fn panel_of(primers: [Str]) -> Panel {
  panel.parse(primers.map(letters => "{letters} {letters} {letters}").join("\n"), 4096)
}

pub fn finder_for(tube: Panel, mismatches: MismatchLimit, exact_end: Size) -> Finder {
  Finder.compile(tube, Tolerance { mismatches, exact_end }) else panic("the primers are small")
}

// Lists the forward sites and then the reverse ones, each as PRIMER:START-END.
pub fn describe(sites: Sites) -> (Text, Text) { (places(sites.forward), places(sites.reverse)) }

fn places(sites: [Site]) -> Text {
  sites
    .sorted_by(site => (site.start, site.primer))
    .map(site => "{site.primer}:{site.start}-{site.end}")
    .join(" ")
}
