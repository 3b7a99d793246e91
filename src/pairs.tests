import sim
import ./proofreading
import ./samples { heard_amount, is_refused, listed, worded }
import ./wording { terms, words_of }

fn heard(quantity: Str) -> Text {
  if is_refused(quantity) { return "refused" }
  words_of(terms(quantity, :quantity)).join(" ")
}

test "each pair in a cell has its own meaning" {
  expect heard("6-1-lb, 3-4lb or 2–1l")
    == "six times one pound three to four pounds or two times one liter"
  expect heard("6-1 lb or 1-2 l") == "refused"
}

test "a count is from 1 to 99, however it's written" {
  expect heard("1-1 lb") == "one times one pound"
  expect heard("006-05 oz") == "zero zero six times zero five ounces"
  expect heard(each("0-0 g", "100-1 g", "1,024-16 oz", "1,000-1000 g")) == "refused"
}

test "numbers are compared exactly, however long they are" {
  long = "9".repeat(30)
  expect heard("{long}8-{long}9 g").contains(" to ")
  expect heard(each("{long}9-{long}8 g", "{long}-{long} g", "{long}-1 g")) == "refused"
  expect heard("2-1.{long} g").contains(" times ")
}

test "containers make a range doubtful only if they come after it" {
  word = each("cans bottles jars cups bags bars boxes packs packets pouches".words().list())
  expect heard(each("4-6 oz {word}", "4-6 oz. (small {word.upper_ascii()})")) == "refused"
  expect heard("{word} 4-6 oz") == "{word} four to six ounces"
  expect heard("4-6 oz pecans") == "four to six ounces pecans"
}

test "the end of a decimal or a fraction doesn't start a pair" {
  start = each("1.5", ".5", "1/2", "1 1/2", "½")
  expect heard("{start}-2 l") == heard("{start} to 2 l")
  expect heard("{start}-2 l").ends_with(" to two liters")
}

test "a number after a slash starts neither a pair nor a range" {
  expect heard("{each("5/16", "1\u{2044}2", "1/1,000")}-2 l") == "refused"
}

test "a pair needs a whole or decimal number, and a weight or a volume" {
  end = each("8", "8 ct", "8 pk", "8 cm", "8%", "8 cans", "8 feet", "8 fl", "1 1/2 oz", "1½ l")
  expect heard("12-{end}") == "refused"
  expect heard("1-{end}") == "one to {heard(end)}"
}

test "a unit that's written with US, dry or wt still makes a pair" {
  expect heard("24-16.9 US FL OZ") == "twenty four times sixteen point nine us fl oz"
  expect heard("24-1.5 WT OZ") == "twenty four times one point five wt oz"
  expect heard("12-1 dry pint") == "twelve times one dry pint"
  expect heard("6-12 U.S. fl oz") == "refused"
}

test "a dash with a space beside it, or in another column, makes no multipack" {
  expect heard(each("24 - 2 l", "24- 2 l", "24 -2 l")) == "refused"
  expect words_of(terms("6-2 oz", :name)) == ["six", "dash", "two", "ounces"]
  expect words_of(terms("6-2 oz", :warning)) == ["six", "to", "two", "ounces"]
  expect listed("1,6-12 fl oz,6-12 fl oz,,6-12 fl oz\n").size == 1
}

const weights: List<Text> =
  tokens.words("mcg µg mg g gr KG oz ozs lb lbs grams gramme kilos Ounce pounds")

const volumes: List<Text> = (
  "ml,cl,L,ltr,floz,FL OZ,fl. oz.,pt,qts,gal,liter,litres,fluid oz,fl ounces,Fluid Ounce,gallons,"
    + "FZ,dl,deciliters,decilitre,cc,oz fl,OZ. FLUID"
).split(',').map(unit => "{unit}")

// What may stand between a number and its unit.
const unit_openings =
  " ,,-, (,\n, US , U.S. , UK , Imp. , imperial , dry , liq. , liquid , NET WT. , wt ".split(',')
    .list()

// Two numbers, a dash and a unit, and the cell around them.
data PairSample {
  before: Text,
  first: Int,
  dash: Text,
  whole: Int,
  decimals: Text,
  opening: Text,
  unit: Text,
  after: Text,
  has_commas: Bool,
}

fn any_pair() -> PairSample {
  wholes = [0, 1, 2, 9, 10, 24, 99, 100, 999, 1000, 1024, Sim.below(120), Sim.below(2_000_000)]
  first = sim.one_of(wholes)
  PairSample {
    before: sim.one_of(["", "net wt ", "(", "2x", "case/", "cans, ", "1.5 kg / "]),
    first,
    dash: sim.one_of(["-", "–"]),
    whole: sim.one_of([first, sim.one_of(wholes), sim.one_of(wholes)]),
    decimals: sim.one_of(["", "", ".0", ".00", ".01", ".5", ".9", ".00000000000000000000001"]),
    opening: sim.one_of([" ", sim.one_of(unit_openings)]),
    unit: sim.one_of(weights + volumes),
    after: sim.one_of(["", "", " each", " bag", " cans", ") glass JARS"]),
    has_commas: sim.one_of([false, true]),
  }
}

fn PairSample.text(self) -> Text {
  wholes = [@first, @whole].map(n => if @has_commas { n.with_commas() } else { "{n}" })
  "{@before}{wholes.join(@dash)}{@decimals}{@opening}{@unit}{@after}"
}

fn PairSample.rises(self) -> Bool {
  @whole > @first or (@whole == @first and @decimals is not "" | ".0" | ".00")
}

test "a pair that's heard has both its numbers, and is a range only if they rise" (_round: u8) {
  pair = any_pair()
  if is_refused(pair.text()) { return }
  expect proofreading.is_said_in_full(pair.text(), terms(pair.text(), :quantity), :quantity)
  start = terms(pair.before, :quantity).size
  heard = terms(pair.text(), :quantity)[start..].map(term => term.words)
  expect heard_amount(heard[0]) == "{pair.first}"
  expect heard[1] == ["times"] or (heard[1] == ["to"] and pair.rises())
  expect heard_amount(heard[2]).cut(' ').0 == "{pair.whole}{pair.decimals}"
}

test "a pair is a multipack, refused or a range, by the first rule that fits" (_round: u8) {
  pair = any_pair()
  text = pair.text()
  if 1 <= pair.first <= 99 and not pair.rises() {
    expect not is_refused(text)
    expect terms(text, :quantity) == terms(PairSample { ..pair, dash: " x " }.text(), :quantity)
  } else if volumes.has(pair.unit) or not pair.rises() or pair.after is " cans" | ") glass JARS" {
    expect is_refused(text)
  } else {
    expect not is_refused(text)
    expect worded(text, :quantity) == worded(PairSample { ..pair, dash: " to " }.text(), :quantity)
  }
}
