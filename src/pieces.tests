import ./samples { pieces_of }

test "plain words can move one by one, but a recorded phrase stays whole" {
  expect pieces_of("Vanilla ice cream") == "vanilla|ice|cream"
  expect pieces_of("Vanilla ice cream", phrases: "ice cream") == "vanilla|ice cream"
}

test "small words, hyphens and numbers stay with their neighbors" {
  expect pieces_of("Semi skimmed long-life milk") == "semi skimmed|long life|milk"
  expect pieces_of("Salt & vinegar nuts in cream of tomato")
    == "salt and vinegar|nuts|in cream of tomato"
  expect pieces_of("Dark 70% cocoa bar") == "dark|seventy percent cocoa|bar"
  expect pieces_of("Chewy vitamin C, size 4") == "chewy|vitamin c|size four"
}

test "a denial keeps all that it may be about" {
  expect pieces_of("Fruit cake, no tree nuts, milk or egg") == "fruit|cake|no tree nuts milk or egg"
  expect pieces_of("Fruit cake without nuts, milk") == "fruit|cake|without nuts milk"
  expect pieces_of("Cake (free from nuts, milk)") == "cake free from nuts milk"
  expect pieces_of("Tree nut free oat bar") == "tree nut free|oat|bar"
  expect pieces_of("Wheat, milk and egg free oat bar") == "wheat milk and egg free|oat|bar"
}

test "a name stays together from its start through its last free" {
  expect pieces_of("Oat bar (tree nut free)") == "oat bar tree nut free"
  expect pieces_of("Nut-free. Oat bar; soy, egg FREE snack box")
    == "nut free oat bar soy egg free|snack|box"
  expect pieces_of("Free range brown eggs") == "free range|brown|eggs"
}

test "no added sugar is complete, unless a list goes on from it" {
  expect pieces_of("No added sugar lime drink") == "no added sugar|lime|drink"
  expect pieces_of("No added sugar, salt or fat") == "no added sugar salt or fat"
}

test "each word that denies or doubts keeps the rest of the name" {
  word = each("no", "not", "never", "without", "may")
  expect pieces_of("Fruit cake, {word} nuts. Milk (egg)") == "fruit|cake|{word} nuts milk egg"
}

test "free from and free of keep the whole name" {
  word = each("from", "of")
  expect pieces_of("Fruit cake, free {word} nuts. Milk (egg)")
    == "fruit cake free {word} nuts milk egg"
}

test "each short form of not keeps the rest of the name" {
  word = each("aren't", "cannot", "can't", "doesn't", "don’t", "isn't", "won't")
  expect pieces_of("Fruit cake, {word} have nuts. Milk").ends_with("t have nuts milk")
}

test "a no that ends a clause keeps the start of the name, except in No. 5" {
  expect pieces_of("Fruit cake, nuts: no. Milk: yes") == "fruit cake nuts no milk yes"
  expect pieces_of("Whole wheat pasta No. 5") == "whole|wheat|pasta|no five"
}

test "w.o., with-out and free: need their punctuation to keep the rest, and zero has to be a word" {
  expect pieces_of("Pie (w.o. soy, egg)") == "pie|w o soy egg"
  expect pieces_of("W O Smith lime pie") == "w o|smith|lime|pie"
  expect pieces_of("Pie with outer lime crust") == "pie|with outer|lime|crust"
  expect pieces_of("Nut free, lime pie") == "nut free|lime|pie"
  expect pieces_of("{each("0", "0%")} fat, lime pie").ends_with(" fat|lime|pie")
}

test "the amounts around a dash move together, but the written word ties nothing" {
  expect pieces_of("Cola, 12pk-12oz, lime") == "cola|twelve pack dash twelve ounces|lime"
  expect pieces_of("Cola (12pk)-12oz, lime") == "cola|twelve pack dash twelve ounces|lime"
  expect pieces_of("Mrs Dash Garlic") == "mrs|dash|garlic"
  expect pieces_of("2 oz, Dash 12pk") == "two ounces|dash|twelve pack"
}
