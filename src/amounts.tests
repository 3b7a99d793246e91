import sim
import ./ordering
import ./samples { expect_never_parted, listed, pieces_of, punctuated, recorded }

fn one_of(choices: Str) -> Text { "{sim.one_of(choices.split('|').list())}" }

fn any_number_of(unit: Str) -> Text {
  scale = one_of("||| Hundred| thousand| Million|-Billion|billion| Hundred Thousand")
  would_merge = not scale.is_empty() and unit.get(0) is some('a'..='z')
  "{one_of("1|12|1,500|2.5|½|1 1/2")}{scale}{if would_merge { " " } else { "" }}{unit}"
}

fn any_amount() -> Text {
  short = one_of("g| L| lb| lbs|oz| ozs| fl. oz| Fluid Oz| oz. fl| cc| dl| ct| sq. ft| US gal")
  in_full = one_of(" Pounds|-Ounce| Fluid Ounces| Fl. Ounce| Litres| U.S. Dry Pint| Square Feet|%")
  any_number_of(sim.one_of(["", short, "{short}.", in_full]))
}

fn any_amounts() -> Text {
  link = one_of(" | - | – |—| -|- ")
  pounds = any_number_of(one_of(" lb|lbs.| Pounds"))
  sim.one_of([
    List.filled_by(1 + Sim.below(3), _ => any_amount()).join(link),
    "{pounds}{one_of(",|, ")}{any_number_of(one_of("oz| Ounces"))}",
    "6{one_of("| Weeks| mo.")}{link}12 {one_of("Months|Years")}",
    one_of("10 Billion CFU|2x6 - 12|12 (fl oz)|Twenty Four Fluid Ounces|One Pound, Four Ounces"),
  ])
}

test "no part of a name's amount can be moved away from the rest" (_round: u8) {
  for _ in 0..10 {
    amount = any_amounts()
    name = "{one_of("|Ham |Ham, |Ham (|Ham 2 x |Ham B12 ")}{amount}{one_of("| Lime|, Lime|)")}"
    expect_never_parted(name, amount)
  }
}

test "nor does a footnote's star part one" {
  amount = each("10* Billion", "10 Billion* CFU", "12 Fluid* Ounces", "1 Pound* 4 Ounces")
  expect_never_parted("Ham {amount}", amount)
}

test "nor does part of one go with a repeated brand" {
  (brand, name, heard) = each(
    ("Ham 1 lb", "Ham 1 lb. 4 oz", "ham one pound, four ounces"),
    ("Stage 6", "Stage 6 - 12 Months", "stage six, twelve months"),
    ("12", "12 Fluid Ounces", "twelve fluid ounces"),
    ("10", "10 Billion", "ten. ten billion"),
  )
  expect ordering.scripts(listed("1,{brand},{name},,"), recorded("")).map(punctuated) == [heard]
}

test "other neighbors of an amount can still be moved without it" {
  (name, moved) = each(
    ("1 Pound. 4 oz", "one pound|four ounces"),
    ("Stage 1. 4 oz", "stage one|four ounces"),
    ("1 lb (16 oz)", "one pound|sixteen ounces"),
    ("6 pk, 4 oz, 1 lb, 2 fl oz", "six pack|four ounces|one pound|two fluid ounces"),
    ("6 Months - 4 oz", "six months|four ounces"),
    ("12 Fluid Ounces Lime", "twelve fluid ounces|lime"),
    ("Cola12 Fluid Ounces Lime", "cola twelve fluid ounces|lime"),
    ("B12 5 mg", "b twelve|five milligrams"),
    ("Size 4 (Pack of 6)", "size four|pack of six"),
    ("Size 4, Thousand Island", "size four|thousand|island"),
  )
  expect pieces_of(name) == moved
}

test "there's no pause before billion in a name, unless the figures end a word" {
  expect punctuated([wording.terms("10 Billion A1 Thousand")]) == "ten billion a one, thousand"
}
