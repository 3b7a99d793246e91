import ./numerals
import ./samples { glossary_of, listed, listed_with, recorded }
import ./tokens
import ./wording { Term }

table Fragment | text: Str {
  nut          | "nut"
  denial       | "no "
  free         | " free"
  accented     | "É"
  sharp        | "ß"
  blank        | " "
  one          | "1"
  hundreds     | "500"
  point        | "."
  comma        | ","
  slash        | "/"
  half         | "½"
  hyphen       | "-"
  times        | "x"
  unit         | "kg"
  percent      | "%"
  ampersand    | "&"
  apostrophe   | "'"
  line         | "\n"
}

fn cell(fragments: [Fragment]) -> Text { fragments.map(fragment => fragment.text).join("") }

// `make` panics unless the old reader hears every product as it was composed.
test "any list that's accepted is written, and read back faithfully" (
  rows: List<(List<Fragment>, List<Fragment>, List<Fragment>)>,
) {
  var sheet = ""
  for at, (name, quantity, warning) in rows {
    row = "{at},,\"Tea {cell(name)}\",\"{cell(quantity)}\",\"{cell(warning)}\"\n"
    _ = listed(row) catch _ { continue }
    sheet.add(row)
  }

  all = listed(sheet)
  clips = recorded("tea, no nut, nut free, one, hundred, five hundred, é")
  expect Legacy.read_file(make(all, clips).file, clips.clips).size == all.size
}

test "any text is either written or refused" (name: Text, warning: Text) {
  all = listed(
    "1,,\"{name.replace("\"", "\"\"")}\",,\"{warning.replace("\"", "\"\"")}\"\n"
  ) catch _ {
    return
  }

  made = make(all, recorded("")) catch announce.MissingClips(_) { return }
  expect made.clash_count == 0
}

// Whatever could change its meaning beside a match, or beside the words that are spoken for one.
const neighbors: List<Text> = tokens.words(
  "1 .5 1/2 ½ -2 6-8 a s x w/ w/o /o fl oz É \u{301} \u{ad} . , - / ' ’ \" : % #"
) + ["", " ", "\n"]

fn number_words(quantity: [Term]) -> List<Text> {
  wording.words_of(quantity).filter(word => numerals.is_used_for_numbers(word))
}

// Lists each text in each column in turn. `make` panics if the proofreader raises an alarm.
fn expect_safe_rewording(written: Str, spoken: Str, texts: [Text]) {
  var entries = "", rows = ""
  for column in ["brand", "name", "quantity", "warning"] {
    entry = "{column},\"{written.replace("\"", "\"\"")}\",{spoken},\n"
    _ = glossary_of(entry) catch _ { continue }
    entries.add(entry)
  }

  for at, text in texts {
    quoted = "\"{text.replace("\"", "\"\"")}\""
    for row in ["{at}0,{quoted},{quoted},,{quoted}\n", "{at}1,,Tea,{quoted},\n"] {
      _ = listed_with(entries, row) catch _ { continue }
      rows.add(row)
    }
  }

  all = listed_with(entries, rows)
  for at, plain in listed(rows) {
    expect all[at].wording.warning == plain.wording.warning
    expect number_words(all[at].wording.quantity) == number_words(plain.wording.quantity)
  }

  _ = make(all, recorded("\u{301}"))
}

test "a warning and a quantity's numbers are unchanged, whatever is beside a match" {
  set_time_limit(120s)
  written = each("q", "q.", "x", "s", "1")
  spoken = each("o j", "w", "x", "s", "fl", "oz")
  texts = neighbors.flat_map(before => neighbors.map(after => "{before}{written}{after}"))
  expect_safe_rewording(written, spoken, texts)
}

fn drawn(picks: [u8]) -> Text {
  picks.map(pick => neighbors[Int(pick) % neighbors.size]).join("")
}

test "a warning and a quantity's numbers are unchanged, whatever is matched" (
  before: List<u8>,
  inside: List<u8>,
  after: List<u8>,
) {
  written = "a{drawn(inside)}x"
  expect_safe_rewording(written, "no oz", ["{drawn(before)}{written}{drawn(after)}"])
}

test "a spoken unit doesn't take in an apostrophe and a word after it" {
  expect_safe_rewording("pnd.", "lb", ["2 pnd.'s", "2 pnd.’s"])
}

test "a spoken word doesn't go on from w/o and an apostrophe" {
  expect_safe_rewording("1", "one", ["w/o'1", "w/o’1"])
}
