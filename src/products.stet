// The product list.
import ./explaining
import ./glossary { Column, Glossary }
import ./tying
import ./matching
import ./refusals
import ./repeats { Title }
import ./rewording
import ./sheet { Mistake }
import ./tokens { Spelled }
import ./wording { Term }

// The longest barcode in use has 14 digits.
pub type Barcode = Int where 0 <= it < 100_000_000_000_000

// What the list says of a product, as it was written.
pub data Description { brand: Text, name: Text, quantity: Text, warning: Text }

// The same, as it's spoken.
pub data Wording {
  brand: List<Term>,
  name: List<Term>,
  quantity: List<Term>,
  warning: List<Term>,
  explanations: List<Term> = [],  // What a glossary adds after the warning.
}

pub fn Wording.title(self) -> Title { Title(@brand, @name) }
pub fn Wording.explained_warning(self) -> List<Term> { @warning + @explanations }

pub data Product {
  barcode: Barcode,
  line: Int,
  description: Description,
  reworded: Description,  // It has a glossary's spoken words, except in the warning.
  wording: Wording,
  glossary_lines: List<Int> = [],  // Those of the entries that matched, rising and with no repeats.
}

fn Description.cell(self, column: Column) -> Str {
  match column {
    :brand => @brand
    :name => @name
    :quantity => @quantity
    :warning => @warning
  }
}

pub fn Description.wording(self) -> Wording {
  Wording {
    brand: wording.terms(@brand),
    name: tying.written_name(tokens.split(@name)),
    quantity: wording.terms(@quantity, :quantity),
    warning: wording.terms(@warning, :warning),
  }
}

pub fn show_barcode(barcode: u64) -> Text { "{barcode}".pad_start(13, '0') }

fn parse_barcode(digits: Str) -> Barcode? { Barcode.of(try digits.parse_digits(10)) }

const refused_quantity =
  "the quantity could be read in two ways, so write it like 1500 g, 0.5 l or 6 x 330 ml"

fn fault(description: Description, spoken: Wording) -> Text? {
  if spoken.name.is_empty() { return "the name has no words" }
  if spoken.warning.is_empty() and not description.warning.is_empty() {
    return "the warning has no words, so write it out or leave it empty"
  }

  if refusals.reason(tokens.split(description.quantity)) is not none { return refused_quantity }

  none
}

fn Product.apply(edit self, wordings: Glossary, column: Column) {
  written = Spelled(@description.cell(column))
  matches = matching.find(wordings, column, written)
  if matches.is_empty() { return }
  @glossary_lines.append(matches.map(found => found.entry.line))
  @glossary_lines.sort()
  @glossary_lines.dedup()
  match column {
    :brand => {
      spoken = rewording.reword(written, matches).spoken
      @reworded.brand = spoken.text()
      @wording.brand = wording.terms_of(spoken.tokens, :name)
    }
    :name => {
      reworded = rewording.reword(written, matches)
      @reworded.name = reworded.spoken.text()
      @wording.name = tying.reworded_name(written.tokens, matches, reworded)
    }
    :quantity => {
      spoken = rewording.reword(written, matches).spoken
      if refusals.reason(spoken.tokens) is not none {
        fail Mistake { line: @line, message: refused_quantity }
      }

      @reworded.quantity = spoken.text()
      @wording.quantity = wording.terms_of(spoken.tokens, :quantity)
    }
    :warning => @wording.explanations = explaining.sentences(matches)
  }
}

// Returns the products in order of barcode.
pub fn parse(text: Str, wordings: Glossary? = none) -> List<Product> {
  var products = List<Product>(), lines = Map<Barcode, Int>()
  sheet.each_row(text, ["barcode", "brand", "name", "quantity", "warning"], (line, cells) => {
    barcode = parse_barcode(cells[0])
      else fail Mistake { line, message: "a barcode has 1 to 14 digits" }
    if lines.get(barcode) is some(first) {
      fail Mistake { line, message: "this barcode is also on line {first}" }
    }

    description = Description {
      brand: cells[1],
      name: cells[2],
      quantity: cells[3],
      warning: cells[4],
    }

    spoken = description.wording()
    if fault(description, spoken) is some(message) { fail Mistake { line, message } }
    lines[barcode] = line
    var product = Product { barcode, line, description, reworded: description, wording: spoken }
    if wordings is some(given) {
      for column in Column.all { product.apply(given, column) }
    }

    products.push(product)
  })

  products.sort_by_int(product => product.barcode)
  products
}
