import ./panel

// Lists the forward sites and then the reverse ones, each as PRIMER:START-END.
fn found(primers: [Str], bases: Str) -> (Text, Text) {
  lines = primers.map(letters => "{letters} {letters} {letters}")
  finder = Finder.compile(panel.parse(lines.join("\n"), 4096)) else panic("the primers are small")
  sites = finder.find(bases)
  (describe(sites.forward), describe(sites.reverse))
}

fn describe(sites: [Site]) -> Text {
  sites
    .sorted_by(site => (site.start, site.primer))
    .map(site => "{site.primer}:{site.start}-{site.end}")
    .join(" ")
}

test "sites are found on both strands, in any case, up to the template's ends" {
  expect found(["AAC"], "aAcCCgTt") == ("0:0-3", "0:5-8")
  expect found(["AAC"], "") == ("", "")
}

test "overlapping and nested sites are all found" {
  expect found(["AAA"], "AAAAATTTT") == ("0:0-3 0:1-4 0:2-5", "0:5-8 0:6-9")
  expect found(["CAAC", "AA"], "CAAC") == ("0:0-4 1:1-3", "")
}

test "one stretch can be a site for several primers and strands" {
  expect found(["GAATTC"], "GAATTC") == ("0:0-6", "0:0-6")
  expect found(["AAR", "ARG", "CTT"], "AAG") == ("0:0-3 1:0-3", "2:0-3")
}

test "an ambiguity code matches concrete bases only" {
  expect found(["ARC"], "AAC AGC ATC GYT GCT") == ("0:0-3 0:4-7", "0:16-19")
  expect found(["ANC"], "ANC") == ("", "")
}
