import ./legacy { Clip, Legacy }

test "the same clips make the same file as the old writer's" {
  clips = [Clip { number: 1, text: "tea" }, Clip { number: 65535, text: "green" }]
  products = [
    legacy.Product { barcode: 7, brand: "", name: "Green tea", quantity: "", warning: "" },
    legacy.Product { barcode: 1 << 40, brand: "", name: "Tea", quantity: "", warning: "" },
  ]
  expect encode([Entry { barcode: 7, codes: [65535, 1] }, Entry { barcode: 1 << 40, codes: [1] }])
    == Legacy.write_file(products, clips)
}

type Played = u16 where it > 0

test "the old reader finds every product's codes" (all: List<List<Played>>) {
  entries = List.filled_by(all.size, at => Entry {
    barcode: u64(at),
    codes: all[at].map(code => u16(code)),
  })

  expected = entries.map(entry => legacy.Transcript {
    barcode: entry.barcode,
    text: entry.codes.map(code => "[#{code}]").join(" "),
  })

  expect Legacy.read_file(encode(entries), []) == expected
}
