import ./samples { listed }

type Few = Int where 0 <= it <= 3

test "a product is listed just if another sounds the same and differs" (all: List<(Few, Few)>) {
  groups = find(all.map(each => "{each.0}"), all.map(each => each.1))
  for at, (sound, meaning) in all {
    expect groups.any((_, group) => group.has(at))
      == all.any(other => other.0 == sound and other.1 != meaning)
  }
}

test "only pauses are left out of a sound, and any column can make products differ" {
  other = each("B,Tea,1,Soy", "A,TEA,1,Soy", "A,Tea,1.,Soy", "A,Tea,1,Soy!")
  all = listed("1,A,Tea,1,Soy\n2,{other}\n")
  first = Transcript { barcode: 1, text: "a. tea one" }
  expect among(all, [first, Transcript { barcode: 2, text: "a, tea. one" }]) == [[0, 1]]
  expect among(all, [first, Transcript { barcode: 2, text: "a t e a one" }]) == []
}
