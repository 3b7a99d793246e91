fn said(digits: Str) -> Text { say_whole(digits).join(" ") }

test "whole numbers are said as people say them" {
  expect said("0") == "zero"
  expect said("13") == "thirteen"
  expect said("40") == "forty"
  expect said("415") == "four hundred fifteen"
  expect said("1005") == "one thousand five"
  expect said("20000300") == "twenty million three hundred"
  expect said("999000000099") == "nine hundred ninety nine billion ninety nine"
}

test "codes and huge numbers are said digit by digit" {
  expect said("007") == "zero zero seven"
  expect said("1000000000000") == "one" + " zero".repeat(12)
  expect said("9".repeat(40)) == "nine" + " nine".repeat(39)
}

// The proof takes each word's value from the table, so this checks the table.
test "each word has its usual value" {
  expect List.filled_by(20, n => said("{n}")).join(" ")
    == "zero one two three four five six seven eight nine ten eleven twelve thirteen fourteen "
      + "fifteen sixteen seventeen eighteen nineteen"
  expect List.filled_by(8, n => said("{n + 2}0")).join(" ")
    == "twenty thirty forty fifty sixty seventy eighty ninety"
}
