import random
import ./campground { Site }
import ./input { day, header, problems_in, read_reservations, read_sites, site_problems }

test hookups_in {
  "Water\tpower\r\n50AMP;sewer,wifi" => ["water", "power", "50amp", "sewer", "wifi"]
  "30amp 50amp"                      => ["30amp", "50amp"]
  "NONE"                             => []
  "none water"                       => ["water"]
  " ;, "                             => []
}

test has_denial {
  " None; "                       => false
  "water no-pets"                 => true
  "no-pets"                       => true
  "sewer not-working"             => true
  "none water"                    => true
  "no hookups"                    => true
  "volcano no"                    => true
  "non-potable north-tap volcano" => false
  "sewer n/a"                     => false
  "sewer no\u{308}"               => false
  "se\u{301}no sewer"             => false
  "पानीno sewer"                  => false
  "❌\u{fe0f}no sewer"            => true
}

// Some of these only look like a denial.
const hookup_names: List<Text> = ["water", "sewer", "50amp", "north-tap", "volcano", "non-potable"]

// Ways to write that the hookup X is missing.
const denials: List<Text> = [
  "no X",
  "NO X",
  "not X",
  "without X",
  "w/o X",
  "X none",
  "X (no)",
  "X - not working",
  "(no X here)",
  "no: X",
  "shade/no X",
  "shade\u{2014}no X",
]

test "a cell is read as just the hookups that its writer meant, or else refused" (seed: u64) {
  var rng = random.new(seed), meant = List<Text>(), phrases = List<Text>()
  for name in hookup_names {
    if rng.chance(0.4) {
      meant.push(name)
      phrases.push(name)
    } else if rng.chance(0.2) {
      phrases.push(denials[rng.below(denials.size)].replace("X", name))
    }
  }

  cell = phrases.join(each(" ", ", ", ";"))
  {
    hookups = if each(true, false) {
      read_sites("site,max_length,hookups\nA1,30,\"{cell}\"")[0].hookups
    } else {
      // This site has every word, so that only the reading of the cell can refuse the party.
      sites = [Site { name: "A1", max_length: 30, hookups: hookups_in(cell) }]
      row = "R1,A1,2027-06-11,2027-06-13,0,\"{cell}\",no"
      read_reservations(header + row, sites, day("2027-06-10")).reservations[0].hookups
    }

    expect hookups == meant
  } catch _ {
    expect phrases != meant  // A plain list is never refused.
  }
}

// Returns whether each of the two files is refused for having these hookups.
fn files_rejected_for(cell: Str) -> List<Bool> {
  quoted = "\"{cell.replace("\"", "\"\"")}\""
  past_stay = "R1,A1,2027-06-01,2027-06-03,0,{quoted},no"  // So its site needn't suit it.
  [site_problems("site,max_length,hookups\nA1,30,{quoted}"), problems_in([past_stay])].map(
    problems => not problems.is_empty()
  )
}

fn in_any_case(word: Str, seed: u64) -> Text {
  var rng = random.new(seed), text = ""
  for c in word.chars {
    text.push_char(if rng.chance(0.5) { unicode.upper_char(c) } else { c })
  }

  text
}

const denial_words: List<Text> = ["no", "not", "none", "without", "w/o"]

test "a denial beside a hookup is refused, unless a letter touches it" (seed: u64, drawn: Char) {
  word = in_any_case(each(denial_words), seed)
  c = each(drawn, '\u{a0}', '\u{200b}', '”', '…', '/', '-', '_', '5', 'x', 'é', 'ж', '水')

  // An accent is part of the letter before it, and a "t" makes another denial of "no".
  if unicode.category(c).label.starts_with("M") or c is 't' | 'T' { return }

  is_refused = not unicode.is_letter(c)
  for cell in ["{word}{c}sewer", "sewer{c}{word}", "sewer {word}{c}", "{c}{word} sewer"] {
    expect files_rejected_for(cell) == [is_refused, is_refused]
  }
}

test "a denial is accepted if its cell has no other letter or digit" (seed: u64) {
  word = in_any_case(each(denial_words), seed)
  (before, after) = each(("", ""), (" ", " ; "), ("“", "”"), ("- ", " -"), ("\u{a0}", "…"))
  expect files_rejected_for("{before}{word}{after}") == [false, false]

  other = each("x", "ж", "水", "5", "٥", word)
  expect files_rejected_for("{before}{word}{after} {other}") == [true, true]
}
