import sim
import ./quantities { Context }
import ./samples { is_refused, worded }
import ./wording { terms, words_of }

test "an inch mark isn't taken for a quotation mark, nor a size for a multipack" {
  expect worded("12\" or 14\" pizza") == "twelve inches or fourteen inches pizza"
  expect worded("\"Route 66\" pizza") == "route sixty six pizza"
  expect worded("X large", :quantity) == "x large"
  expect worded("x4", :quantity) == "times four"
}

test "an inch mark is said after a quotation that has ended" {
  expect worded(`"Deluxe" 12" pizza`) == "deluxe twelve inches pizza"
  expect worded(`10½" or 12" pie`) == "ten and one half inches or twelve inches pie"
}

test "a quantity is refused if a quotation mark would be heard as inches or feet" {
  expect is_refused(each(`6 "Jumbo" eggs`, "6 'Large' eggs", `"Pack of 6"`, "6 ''Jumbo''"))
}

// What a cell may have. A quantity is in doubt if a quote comes after a number and isn't its unit.
table Part     | text: Str       | inches: Int | is_doubtful: Bool {
  word         | "pie"           | 0           | false
  possessive   | "kids' pie"     | 0           | false
  size         | `12"`           | 1           | false
  curly_size   | "10½”"          | 1           | false
  fraction     | `¾" pie`        | 1           | false
  sizes        | `9"x13"`        | 2           | false
  quotation    | `pie "Hot!"`    | 0           | false
  curly        | "pie “Hot”"     | 0           | false
  single       | "pie 'n' mash"  | 0           | false
  closes_on    | `"Route 66"`    | 0           | true
  closes_curly | "“#1 Route 66”" | 0           | true
  closes_tight | `pie"Route 66"` | 0           | true
  closes_one   | "‘Route 66’"    | 0           | true
  opens_after  | `6 "Jumbo"`     | 0           | true
  opens_one    | "6 'Jumbo'"     | 0           | true
}

test "inches are heard just where a size was written" (parts: List<Part>, context: Context) {
  text = parts.map(part => part.text).join(sim.one_of([" ", ", ", "/"]))
  if context is :quantity {
    expect is_refused(text) == parts.any(part => part.is_doubtful)
    if is_refused(text) { return }
  }

  heard = words_of(terms(text, context))
  expect heard.count(word => word is "inch" | "inches" | "foot" | "feet")
    == parts.sum(part => part.inches)
}

test "a space before an inch mark doesn't make it a quotation mark" {
  size = each(`12 " x 14 "`, `(12 ") x 14"`, "12 '' x 14 ''", "12''x14''")
  expect not is_refused(size)
  expect worded(size, :quantity).replace(",", "") == "twelve inches times fourteen inches"
}

test "an apostrophe is feet, but not if it's doubled or makes a plural" {
  expect worded("5'x3'", :quantity) == "five feet times three feet"
  expect worded(each("12''", "12’’"), :quantity) == "twelve inches"
  expect worded(each("80's", "80’S"), :quantity) == "eighty s"
}
