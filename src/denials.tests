// The claims start from a name's terms. These tests start from its text.
import sim
import ./samples { expect_never_parted, pieces_of }

test "a no keeps all of a name if it follows a colon, or a slash or a pause follows it" (
  _round: u8,
) {
  colons = [": ", ":", " : ", ": (", ":\n", ": '", ": - "]
  others = [" ", " - ", ", ", " (", "? "]
  breaks = ["/", " / ", "\u{2044}", ", ", ") ", "; ", " - ", "!", "\n", ".) ", ".\n"]
  (before, after) = sim.one_of([
    (sim.one_of(colons), sim.one_of([" ", ".", ". ", sim.one_of(breaks)])),
    (sim.one_of(others), sim.one_of(breaks)),
  ])
  rest = sim.one_of(["", "Milk", "Milk: Yes", "5", "12 pk", "200g", "½ lb"])
  name = "Oat Pie, Tree Nuts{before}{sim.one_of(["No", "NO"])}{after}{rest}"
  expect_never_parted(name, name)
}

test "any other no leaves the earlier words free to move, and so does No. 5" {
  end = each("No. 5", "No.5", "No 5", "- No Nuts", "(No. 1½)")
  expect pieces_of("Pie: Lime {end}").starts_with("pie|lime|")
}

// Each is a denial with all that it keeps. A star may be put at any bar.
const denials_with_places: List<Text> = [
  "Zero| |Nuts",
  "Zero| |Added| |Nuts",
  "Zero| |2|%| |Milk",
  "Zero| |Soy|,| |Tree| |Nuts",
  "Zero| |Soy| |-| |Tree| |Nuts",
  "Zero| |Soy| |or| |Tree| |Nuts",
  "Zero| |Soy|/|Tree| |Nuts",
  "Non| |Dairy",
  "No| |Added| |Sugar",
  "No| |Added| |Salt|,| |Tree| |Nuts",
  "Pie| |Nuts|:| |No| |Milk|:| |Yes",
  "Pie| |Nuts|:| |No|.| |5",
  "Pie| |Nuts| |No| |/| |Milk",
  "Pie| |(|Nuts| |No|)| |12| |pk",
  "Pie| |Nuts| |No|",
  "Pie| |Nut|,| |Soy| |Free",
  "Pie| |Free|:| |Tree| |Nuts",
  "Pie| |Free| |From| |Tree| |Nuts",
  "Pie| |Free|-|Of| |Tree| |Nuts",
  "w|.|o|.| |Tree| |Nuts",
  "With|-|out| |Tree| |Nuts",
  "w/o| |Tree| |Nuts",
  "Doesn't| |Contain| |Nuts",
]

test "a denial keeps all that it would without its stars" (_round: u8) {
  for denial in denials_with_places {
    parts = denial.split('|').list()
    starred = parts[0] + parts[1..].map(part => "{sim.one_of(["", "*", "**"])}{part}").join("")
    for text in [parts.join(""), starred] { expect_never_parted("Oat {text}", text) }
  }
}

test "a star ties nothing by itself, and the written word isn't passed over" {
  expect pieces_of("Oat* Pie Zero** Sugar* Lime") == "oat star|pie|zero star star sugar star|lime"
  expect pieces_of("Zero Star Anise") == "zero star|anise"
}
