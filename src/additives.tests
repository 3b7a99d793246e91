import sim
import ./proofreading
import ./quantities { Context }
import ./samples { listed_with }
import ./wording { terms, words_of }

test "figures with commas are a list just in a warning, and just if each could be a code" (
  _round: u8,
) {
  codes = ["100", "220", "999", "1000", "1422"]
  others = ["1", "22", "000", "022", "0220", "14220"]
  groups = List.filled_by(
    2 + Sim.below(3),
    _ => "{if Sim.below(5) < 4 { sim.one_of(codes) } else { sim.one_of(others) }}",
  )
  before = sim.one_of(["", "E", "(", "nuts,", "5, ", "at -", "2 x ", "5-", "\""])
  after = sim.one_of(["", ")", "a", ",", ", 5", " mg", "%", ".5", "-2000", " 1/2", "\""])
  text = "{before}{groups.join(",")}{after}"
  for context in Context.all {
    is_list = context is :warning and groups.all(group => codes.has(group))
    heard = terms(text, context)
    expect (text, heard == terms("{before}{groups.join(", ")}{after}", context)) == (text, is_list)
    if context is :warning { expect proofreading.is_said_in_full(text, heard, context) }
  }
}

test "the proofreader catches a list that's said as one number" {
  expect not proofreading.is_said_in_full("220,223", terms("220223", :warning), :warning)
}

test "a glossary explains each code in a list" {
  all = listed_with("warning,E102,yellow,\nwarning,220,sulfite,", `1,,Pie,,"E102,220,110"`)
  expect words_of(all[0].wording.explanations)
    == words_of(terms("E102 means yellow. 220 means sulfite"))
}

test "a warning's dash between two E numbers is to just if the second is larger" {
  rising = tokens.words("99 102 150 150a 150d 220 472e 999 1000 1422")
  prefix = each("E", "e", "E ", "E-")
  dash = each("-", "–")
  for low, first in rising {
    for high, second in rising {
      text = "({prefix}{first}{dash}{prefix}{second})"
      link = if low < high { " to " } else { ", " }
      heard = terms(text, :warning)
      expect (text, words_of(heard)) == (text, words_of(terms("E{first}{link}E{second}")))
      expect proofreading.is_said_in_full(text, heard, :warning)
    }
  }
}

test "no other dash before a letter is to" {
  other = each("E1 - E2", "E1- E2", "E1 -E2", "E1—E2", "B1-B2", "1-E2", "Dye1-E2", "E1-Egg", "E1-E")
  expect not words_of(terms(other, :warning)).has("to")
  expect not words_of(terms("E220-E228", each(Context.name, Context.quantity))).has("to")
}
