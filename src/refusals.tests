import sim
import ./samples { is_refused, worded }

test "each reason refuses its own example" {
  (quantity, expected) = each(
    ("ca.5 l", Reason.stray_point),
    ("1 lb-4 oz", Reason.dash_across_units),
    ("6-12 fl oz", Reason.doubtful_pair),
    (`6 "Jumbo"`, Reason.doubtful_quote),
    ("1,5 l", Reason.spoken_comma),
    ("12-8 ct", Reason.false_range),
    ("1/2 - 1 lb", Reason.spaced_range),
    ("1 500 g", Reason.merging_numbers),
    ("24 -2 l", Reason.negative),
    ("5#", Reason.stray_number_sign),
  )
  expect reason(tokens.split(quantity)) == expected
}

test "a quantity with two possible values is refused" {
  expect is_refused(each("1,5 l", "0,330 l", "1 500 g", "1'500 g", "1.000,5 g", ",5 l", "ca.5 l"))
}

test "a quantity with several numbers needn't be refused" {
  expect not is_refused(each("", "1,500 g", "1 1/2 lb", "1 lb 4 oz", "6 x 25g", "4x.5l"))
  expect not is_refused(each("1 lb to 20 oz", "12 pk - 12 oz", "12 oz can-6", "1 lb 4 oz-2 lb"))
}

// Where a dash would be heard as "minus".
const sign_openings =
  `,24 ,net wt ,(,5 g ≤,5 g +,5 g/,5 g + /,5 g +/ ,5 g +/-1% ,net ",6 x `.split(',').list()

test "a quantity is refused for any minus sign, unless it's that of +/-" {
  number = each("2 l", ".5%", "½", "18°C")
  for sign in ["-", "–", "−"] {
    for start in sign_openings {
      expect (start, sign, is_refused("{start}{sign}{number}")) == (start, sign, true)
    }

    tolerance = "5 g +/{sign}{number}"
    expect not is_refused(tolerance)
    expect worded(tolerance, :quantity) == "five grams plus slash minus {worded(number, :quantity)}"
  }
}

test "a quantity isn't refused for a dash that's silent or a range" {
  expect not is_refused(each("Net - 12 oz", "Net:-12 oz", "Net\n-12 oz", "B-12", `12 "-14 "`))
}

const sign_fragments = "2|.5|½| |-|-|–|−|+|/|+/|#|g|x|:|(|\"|°|\n".split('|').list()

test "a quantity is never heard as negative, nor with a number sign that numbers nothing" (
  _round: u8,
) {
  for _ in 0..50 {
    text = List.filled_by(Sim.below(7), _ => "{sim.one_of(sign_fragments)}").join("")
    if is_refused(text) { continue }
    heard = worded(text, :quantity)
    expect (text, heard.count("minus")) == (text, heard.count("plus slash minus"))
    expect (text, heard.count("number")) == (text, text.count("#2"))
  }
}
