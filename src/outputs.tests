import ./samples { listed, recorded }

table Fragment | text: Str {
  nut          | "nut"
  denial       | "no "
  free         | " free"
  accented     | "É"
  sharp        | "ß"
  blank        | " "
  one          | "1"
  hundreds     | "500"
  point        | "."
  comma        | ","
  slash        | "/"
  half         | "½"
  hyphen       | "-"
  times        | "x"
  unit         | "kg"
  percent      | "%"
  ampersand    | "&"
  apostrophe   | "'"
  line         | "\n"
}

fn cell(fragments: [Fragment]) -> Text { fragments.map(fragment => fragment.text).join("") }

// `make` panics unless the old reader hears every product as it was composed.
test "any list that's accepted is written, and read back faithfully" (
  rows: List<(List<Fragment>, List<Fragment>, List<Fragment>)>,
) {
  var sheet = ""
  for at, (name, quantity, warning) in rows {
    row = "{at},,\"Tea {cell(name)}\",\"{cell(quantity)}\",\"{cell(warning)}\"\n"
    _ = listed(row) catch _ { continue }
    sheet.add(row)
  }

  all = listed(sheet)
  clips = recorded("tea, no nut, nut free, one, hundred, five hundred, é")
  expect Legacy.read_file(make(all, clips).file, clips.clips).size == all.size
}

test "any text is either written or refused" (name: Text, warning: Text) {
  all = listed(
    "1,,\"{name.replace("\"", "\"\"")}\",,\"{warning.replace("\"", "\"\"")}\"\n"
  ) catch _ {
    return
  }

  made = make(all, recorded("")) catch announce.MissingClips(_) { return }
  expect made.clash_count == 0
}
