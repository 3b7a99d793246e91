type Few = Int where 0 <= it <= 3

test "a product is listed just if another sounds the same and differs" (all: List<(Few, Few)>) {
  groups = find(all.map(each => "{each.0}"), all.map(each => each.1))
  for at, (sound, meaning) in all {
    expect groups.any((_, group) => group.has(at))
      == all.any(other => other.0 == sound and other.1 != meaning)
  }
}
