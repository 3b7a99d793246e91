// The claims start from a name's terms. These tests start from its text.
import sim
import ./samples { is_never_parted, pieces_of }

test "a no keeps all of a name if it follows a colon, or a slash or a pause follows it" (
  _round: u8,
) {
  colons = [": ", ":", " : ", ": (", ":\n", ": '", ": - "]
  others = [" ", " - ", ", ", " (", "? "]
  breaks = ["/", " / ", "\u{2044}", ", ", ") ", "; ", " - ", "!", "\n", ".) ", ".\n"]
  (before, after) = sim.one_of([
    (sim.one_of(colons), sim.one_of([" ", ".", ". ", sim.one_of(breaks)])),
    (sim.one_of(others), sim.one_of(breaks)),
  ])
  rest = sim.one_of(["", "Milk", "Milk: Yes", "5", "12 pk", "200g", "½ lb"])
  name = "Oat Pie, Tree Nuts{before}{sim.one_of(["No", "NO"])}{after}{rest}"
  expect (name, is_never_parted(name, name)) == (name, true)
}

test "any other no leaves the earlier words free to move, and so does No. 5" {
  end = each("No. 5", "No.5", "No 5", "- No Nuts", "(No. 1½)")
  expect pieces_of("Pie: Lime {end}")[..2] == ["pie", "lime"]
}
