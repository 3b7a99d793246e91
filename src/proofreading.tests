import ./samples { is_refused }

// Whether the words for `said` would pass as those for `written`.
fn passes(written: Str, said: Str, context: Context = :name) -> Bool {
  is_said_in_full(written, wording.terms(said, context), context)
}

test "a word that's lost, added, moved, cut short or split is caught" {
  expect passes("No peanuts, milk & egg <5%", "no peanuts milk and egg < 5%")
  expect not passes(
    "No peanuts, milk & egg",
    each(
      "",
      "peanuts, milk & egg",
      "No peanuts & egg",
      "No peanuts, milk &",
      "No peanuts, milk egg",
      "No peanuts, no milk & egg",
      "No peanuts, milk & egg free",
      "No milk, peanuts & egg",
      "No peanut, milk & egg",
      "No nuts, milk & egg",
      "No pea nuts, milk & egg",
      "No peanutsmilk & egg",
      "No peanuts, milk + egg",
    ),
  )
}

test "a symbol or a short form that's lost or misread is caught" {
  (written, said) = each(
    ("Contains 🥜", "Contains"),
    ("<5", ">5"),
    ("≤5", "5"),
    ("w/o nuts", "with nuts"),
    ("w/o nuts", "with o nuts"),
    ("w/ nuts", "without nuts"),
    ("w/oats", "without ats"),
    ("w/O'Brien", "without'Brien"),
    ("w/out’s", "without s"),
  )
  expect not passes(written, said)
}

test "a digit, a point, a sign or a unit that's lost or changed is caught" {
  (written, said) = each(
    ("1.5", "15"),
    ("1.5", "1 5"),
    ("1.5", "1"),
    ("1.05", "1.5"),
    ("1.50", "1.5"),
    ("15", "1.5"),
    (".5", "5"),
    (".5", "0 5"),
    ("4x.5", "4x5"),
    ("15", "1 5"),
    ("150", "15"),
    ("25", "52"),
    ("007", "7"),
    ("1,500", "1 500"),
    ("1,500", "1.500"),
    ("1,50", "150"),
    ("1 1/2", "1/2"),
    ("11/2", "1 1/2"),
    ("1½", "1"),
    ("½", "¼"),
    ("3/4", "1/4"),
    ("-18", "18"),
    ("6-12", "6 12"),
    ("6-2 l", "12 l"),
    ("6-2 l", "6 2 l"),
    ("4x5", "4 5"),
    ("4 5", "4x5"),
    ("5 kg", "5"),
    ("5 kg", "5 g"),
    ("5 mg", "5 m"),
    ("5 ml", "5 cl"),
    ("5 fl oz", "5 oz"),
    ("5", "5 g"),
    ("5\"", "5"),
    ("5\"", "5'"),
  )
  expect passes(written, written, :quantity)
  expect not passes(written, said, :quantity)
}

test "a minus sign or a point that's lost after another mark is caught" {
  start = each("at ≤", "milk,", "[", "at\t")
  expect not passes("{start}{each("-5", ".5")}", "{start}5")
  expect not passes("at\n.5", "at\n5")
}

test "a dash may go unsaid as a bullet only before a percentage, in a warning" {
  expect passes("has -1 1/2 % milk", "has 1 1/2 % milk", :warning)
  expect not passes("has -2%", "has 2%", each(Context.name, Context.quantity))
  other = each("at -18°C", "≤-2%", "-2 g 5%")
  expect not passes(other, other.replace("-", ""), :warning)
}

test "a dash passes as the word dash only in a name" {
  context = each(Context.all)
  expect is_said_in_full("80-20", wording.terms("80 dash 20"), context) == (context is :name)
}

test "a dash passes as times only between a count and a size, in a quantity" {
  multipack = each("24-16.9 fl oz", "6–.5 l", "2x99-99.0 g")
  expect passes(multipack, multipack, :quantity)
  expect not passes("24-16 oz", "24 x 16 oz", each(Context.name, Context.warning))
  other = each("3-4 lb", "2-2.01 lb", "2-1,000 g", "100-1 g", "0-0 g", "1.5-2 lb", "1,024-2 g")
  expect not passes(other, other.replace("-", " x "), :quantity)
}

// Every kind of thing that wording treats in a way of its own.
const fragments: List<Text> = (
  "0 1 5 20 500 1/2 3/8 ½ ⅔ ⅕ nut to dash minus one half and s x w w/ w/o w/out É q\u{301} \u{301} 🥜 "
    + "e1 e2 g kg fl oz . , - – − / \u{2044} ' ’ \" “ ” ( : * % < \u{ad}"
).split(' ').map(each => "{each}") + [" ", "\u{a0}", "\n", "\r"]

// A false alarm would stop a run. A quantity such as ca.5 is refused before it's proofread.
fn expect_no_alarm(text: Str, context: Context) {
  if context is :quantity and is_refused(text) { return }
  expect (text, passes(text, text, context)) == (text, true)
}

test "an apostrophe inside a unit or a short form is no cause for alarm" {
  expect_no_alarm(
    each("2 lb's", "2kg’s", "½fl'oz", "5 g''r", "w/o'ut", "l'w/ o"),
    each(Context.all),
  )
}

test "the words for any three fragments pass" {
  set_time_limit(120s)
  for first in fragments {
    for second in fragments {
      for third in fragments {
        text = "{first}{second}{third}"
        for context in Context.all { expect_no_alarm(text, context) }
      }
    }
  }
}

test "the words for a multipack pass, whatever comes before it" {
  for first in fragments {
    for second in fragments {
      for pair in ["6-1 kg", "024–.5 fl oz"] { expect_no_alarm("{first}{second}{pair}", :quantity) }
    }
  }
}

test "the words for any run of fragments pass" (picks: List<u8>, context: Context) {
  text = picks.map(pick => fragments[Int(pick) % fragments.size]).join("")
  expect_no_alarm(text, context)
}

test "the words for any text pass" (text: Text, context: Context) { expect_no_alarm(text, context) }

test "no term can be left out unnoticed" (picks: List<u8>, context: Context) {
  text = picks.map(pick => fragments[Int(pick) % fragments.size]).join(" ")
  terms = wording.terms(text, context)
  for at in 0..terms.size {
    expect not is_said_in_full(text, terms[..at] + terms[at + 1..], context)
  }
}
