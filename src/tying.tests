import ./ordering
import ./samples { listed_with, pieces_of, recorded }
import ./wording { words_of }

test "a match's words move together" {
  expect pieces_of("Soft WG tree nuts pie", ["WG,whole grain,", "tree nuts,,"])
    == "soft|whole grain|tree nuts|pie"
  expect pieces_of("Pie zero tree nuts lime", ["tree nuts,,"]) == "pie|zero tree nuts|lime"
}

test "keep ties a match to a word of the spoken name, if there is one, across punctuation" {
  expect pieces_of("Hot Vegan. (Chkn) pie, vegan", ["Vegan,,next", "Chkn,roast chicken,"])
    == "hot|vegan roast chicken|pie|vegan"
  expect pieces_of("Sub. oat milk - sub. drink", ["sub.,substitute,previous"])
    == "substitute|oat|milk substitute|drink"
}

test "a number and its unit are each other's neighbors" {
  entry = each("oz,,previous", "12,,next")
  expect pieces_of("Cola, 12 oz, lime", [entry]) == "cola|twelve ounces|lime"
  expect pieces_of("Cola, 12z, lime", ["z,oz,next"]) == "cola|twelve ounces lime"
}

test "a spoken denial is a denial" {
  expect pieces_of("Nut, Soy Fr oat pie", ["Fr,free,"]) == "nut soy free|oat|pie"
  expect pieces_of("Pie Fr: nut, soy", ["Fr,free,"]) == "pie free nut soy"
}

test "what a denial keeps together as written stays together" {
  expect pieces_of("Soy, Nut Free", ["Nut Free,no nuts,"]) == "soy no nuts"
  expect pieces_of("Pie w/o soy lime egg", ["w/o,zero,"]) == "pie|zero soy lime egg"
  expect pieces_of("Pie zero TN, soy", ["TN,tree nuts,"]) == "pie|zero tree nuts soy"
  expect pieces_of("Pie zero soy n egg lime", ["n,also,"]) == "pie|zero soy also egg lime"

  // The dash is a word as written, and a pause as spoken.
  expect pieces_of("Pie sans soy 6–12 egg", ["sans,zero,", "12,dozen,"])
    == "pie|zero soy six dozen egg"
}

test "a star parts no denial, as it's written or as it's spoken" {
  expect pieces_of("Pie Fr* from nut, soy", ["Fr,free,"]) == "pie free star from nut soy"
  expect pieces_of("Pie zero* TN*, soy", ["TN,tree nuts,"]) == "pie|zero star tree nuts star soy"
}

test "an amount stays whole, as it's written and as it's spoken" {
  expect pieces_of("Ham, 1 lb. 4 oz", ["lb,pound,"]) == "ham|one pound four ounces"
  expect pieces_of("Ham, 1 pd, 4 oz", ["pd,pound,"]) == "ham|one pound four ounces"
}

// How many words before it and after it each has to be heard with.
table Part   | written: Str | spoken: Str   | before: Int | after: Int {
  nut        | "Nut"        | "nut"         | 0           | 0
  milk       | "Milk"       | "milk"        | 0           | 0
  grain      | "Grain"      | "grain"       | 0           | 0
  whole      | "Whl Grn"    | "whole grain" | 0           | 0
  vegan      | "Vegan"      | "vegan"       | 0           | 1
  mock       | "MS"         | "mock style"  | 0           | 1
  substitute | "Subst."     | "substitute"  | 1           | 0
}

const separators: List<Text> = [" ", ", ", ". ", " - ", " (", "\n"]

test "a match is heard with the neighbor that it keeps, whatever else is listed" (
  names: List<List<(Part, u8)>>,
) {
  var rows = ""
  for at, name in names {
    written = name.map(((part, pick)) => "{part.written}{separators[Int(pick) % separators.size]}")
    rows.add("{at},Acme,\"{written.join("")}Pie\",,\n")
  }

  entries = "name,Whl Grn,whole grain,\nname,Vegan,,next\nname,MS,mock style,next\n"
    + "name,Subst.,substitute,previous"
  for at, sentences in ordering.scripts(listed_with(entries, rows), recorded("")) {
    words = names[at].flat_map(((part, _)) => tokens.words(part.spoken)) + ["pie"]
    var start = 0
    for (part, _) in names[at] {
      end = start + tokens.words(part.spoken).size
      kept = words[max(start - part.before, 0)..end + part.after].join(" ")
      expect sentences.any(sentence => words_of(sentence).join(" ").contains(kept))
      start = end
    }
  }
}
