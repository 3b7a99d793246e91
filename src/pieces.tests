import ./samples { recorded }

fn shown(name: Str, phrases: Str = "") -> Text {
  cut(wording.terms(name), recorded(phrases))
    .map(piece => wording.words_of(piece).join(" "))
    .join("|")
}

test "plain words can move one by one, but a recorded phrase stays whole" {
  expect shown("Vanilla ice cream") == "vanilla|ice|cream"
  expect shown("Vanilla ice cream", "ice cream") == "vanilla|ice cream"
}

test "small words, hyphens and numbers stay with their neighbors" {
  expect shown("Semi skimmed long-life milk") == "semi skimmed|long life|milk"
  expect shown("Salt & vinegar nuts in cream of tomato")
    == "salt and vinegar|nuts|in cream of tomato"
  expect shown("Dark 70% cocoa bar") == "dark|seventy percent cocoa|bar"
  expect shown("Chewy vitamin C, size 4") == "chewy|vitamin c|size four"
}

test "a denial keeps all that it may be about" {
  expect shown("Fruit cake, no tree nuts, milk or egg") == "fruit|cake|no tree nuts milk or egg"
  expect shown("Fruit cake without nuts, milk") == "fruit|cake|without nuts milk"
  expect shown("Cake (free from nuts, milk)") == "cake free from nuts milk"
  expect shown("Tree nut free oat bar") == "tree nut free|oat|bar"
  expect shown("Wheat, milk and egg free oat bar") == "wheat milk and egg free|oat|bar"
}

test "a name stays together from its start through its last free" {
  expect shown("Oat bar (tree nut free)") == "oat bar tree nut free"
  expect shown("Nut-free. Oat bar; soy, egg FREE snack box")
    == "nut free oat bar soy egg free|snack|box"
  expect shown("Free range brown eggs") == "free range|brown|eggs"
}

test "no added sugar is complete, unless a list goes on from it" {
  expect shown("No added sugar lime drink") == "no added sugar|lime|drink"
  expect shown("No added sugar, salt or fat") == "no added sugar salt or fat"
}

test "each word that denies or doubts keeps the rest of the name" {
  word = each("no", "not", "never", "without", "may")
  expect shown("Fruit cake, {word} nuts. Milk (egg)") == "fruit|cake|{word} nuts milk egg"
}

test "free from and free of keep the whole name" {
  word = each("from", "of")
  expect shown("Fruit cake, free {word} nuts. Milk (egg)") == "fruit cake free {word} nuts milk egg"
}

test "each short form of not keeps the rest of the name" {
  word = each("aren't", "cannot", "can't", "doesn't", "don’t", "isn't", "won't")
  expect shown("Fruit cake, {word} have nuts. Milk").ends_with("t have nuts milk")
}

test "a no that ends a clause keeps the start of the name, except in No. 5" {
  expect shown("Fruit cake, nuts: no. Milk: yes") == "fruit cake nuts no milk yes"
  expect shown("Whole wheat pasta No. 5") == "whole|wheat|pasta|no five"
}

test "w.o., with-out and free: need their punctuation to keep the rest, and zero has to be a word" {
  expect shown("Pie (w.o. soy, egg)") == "pie|w o soy egg"
  expect shown("W O Smith lime pie") == "w o|smith|lime|pie"
  expect shown("Pie with outer lime crust") == "pie|with outer|lime|crust"
  expect shown("Nut free, lime pie") == "nut free|lime|pie"
  expect shown("{each("0", "0%")} fat, lime pie").ends_with(" fat|lime|pie")
}

test "the amounts around a dash move together, but the written word ties nothing" {
  expect shown("Cola, 12pk-12oz, lime") == "cola|twelve pack dash twelve ounces|lime"
  expect shown("Cola (12pk)-12oz, lime") == "cola|twelve pack dash twelve ounces|lime"
  expect shown("Mrs Dash Garlic") == "mrs|dash|garlic"
  expect shown("2 oz, Dash 12pk") == "two ounces|dash|twelve pack"
}
