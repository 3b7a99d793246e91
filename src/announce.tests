import ./samples { listed, recorded }

test "each character that can't be spelled is reported once" {
  expect compose(
    listed("3,,Tea,,🥜\n2,,茶,,\n1,,Tea,,\n4,,茶,,\n"),
    recorded(""),
  ) fails MissingClips {
    mistakes: [
      Mistake { line: 2, message: "there's no clip to spell \"🥜\" (U+1F95C) with" },
      Mistake { line: 3, message: "there's no clip to spell \"茶\" (U+8336) with" },
    ],
  }
}
