import sim
import ./proofreading
import ./quantities { Context }
import ./samples { listed_with }
import ./wording { terms, words_of }

test "figures with commas are a list just in a warning, and just if each could be a code" (
  _round: u8,
) {
  codes = ["100", "220", "999", "1000", "1422"]
  others = ["1", "22", "000", "022", "0220", "14220"]
  groups = List.filled_by(
    2 + Sim.below(3),
    _ => "{if Sim.below(5) < 4 { sim.one_of(codes) } else { sim.one_of(others) }}",
  )
  before = sim.one_of(["", "E", "(", "nuts,", "5, ", "at -", "2 x ", "5-", "\""])
  after = sim.one_of(["", ")", "a", ",", ", 5", " mg", "%", ".5", "-2000", " 1/2", "\""])
  text = "{before}{groups.join(",")}{after}"
  for context in Context.all {
    is_list = context is :warning and groups.all(group => codes.has(group))
    heard = terms(text, context)
    expect (text, heard == terms("{before}{groups.join(", ")}{after}", context)) == (text, is_list)
    if context is :warning { expect proofreading.is_said_in_full(text, heard, context) }
  }
}

test "the proofreader catches a list that's said as one number" {
  expect not proofreading.is_said_in_full("220,223", terms("220223", :warning), :warning)
}

test "a glossary explains each code in a list" {
  all = listed_with("warning,E102,yellow,\nwarning,220,sulfite,", `1,,Pie,,"E102,220,110"`)
  expect words_of(all[0].wording.explanations)
    == words_of(terms("E102 means yellow. 220 means sulfite"))
}
