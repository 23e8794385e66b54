// The fields in a text's words. Until it's filled in, a field is one character, with a code that
// the font doesn't use.
import ./font { Code }
import ./page { Mark, Paper }

table Field | spelling: Str | code: Code {
  id        | `{id}`        | 1
  page      | `{page}`      | 2
  pages     | `{pages}`     | 3
}

fn is_field(code: Code) -> Bool { Field.id.code <= code <= Field.pages.code }

// No character of a job's is taken for a field.
claim every character: Char {
  if font.code(character) is some(code) { not is_field(code) }
}

// Turns each field that's spelled out into its one character.
pub fn collapse(take characters: List<Code>) -> List<Code> {
  if characters.has('{') {
    for field in Field.all {
      characters = characters.replace(field.spelling, [field.code])
    }
  }

  characters
}

pub fn are_in(mark: Mark) -> Bool {
  mark.ink is :text(_, characters) and characters.any(is_field)
}

// What the fields stand for on one page. They're all ASCII, so their bytes are the font's codes.
pub data Values { id: Str, page: Text, pages: Text }

pub fn Values.new(id: Str, page_index: Size, page_count: Size) -> Values {
  Values { id, page: "{page_index + 1}", pages: "{page_count}" }
}

fn Values.get(self, code: Code) -> [Code]? {
  if code == Field.id.code { return @id.bytes }
  if code == Field.page.code { return @page.bytes }
  if code == Field.pages.code { return @pages.bytes }
  none
}

spec fn Values.type_out(self, characters: [Code]) -> [Code] {
  claim result.size == characters.sum(code => @get(code)?.size else 1)

  last = characters.last() else return []
  before = @type_out(characters[..characters.size - 1])
  if last == Field.id.code { return before + @id.bytes }
  if last == Field.page.code { return before + @page.bytes }
  if last == Field.pages.code { return before + @pages.bytes }
  before + [last]
}

// Whether `filled` is the text in its place, with the whole of each field's value.
pub spec fn is_typed_out(filled: Mark, mark: Mark, values: Values) -> Bool {
  :text(scale, characters) = mark.ink else return filled == mark
  filled.x == mark.x
    and filled.has_rows_of(mark)
    and filled.ink is :text(filled_scale, words)
    and filled_scale == scale
    and words == values.type_out(characters)
}

pub spec fn would_overhang(mark: Mark, values: Values, paper: Paper) -> Bool {
  mark.ink is :text(scale, characters)
    and mark.x + (6 * values.type_out(characters).size - 1) * scale > paper.width
}

// Returns the mark with its fields filled in, or none if it would then overhang the paper.
pub fn fill_in(mark: Mark, values: Values, paper: Paper) -> Mark? {
  claim (result is none) == would_overhang(mark, values, paper)

  // An id or a page number is never cut off.
  claim if result is some(whole) {
    is_typed_out(whole, mark, values) and if paper.holds(mark) { paper.holds(whole) }
  }

  :text(scale, characters) = mark.ink else return mark

  // It's measured before it's built, since an id has no limit and a text may repeat it many times.
  count = characters.sum(code => values.get(code)?.size else 1)
  width = ((count - 1) * font.pitch + font.width) * scale
  if width > paper.width - mark.x { return none }

  var filled = List<Code>()
  filled.reserve(count)
  for done, code in characters {
    invariant filled == values.type_out(characters[..done])

    if values.get(code) is some(value) { filled.extend(value) } else { filled.push(code) }
  }

  Mark { ..mark, width, ink: :text(scale, filled) }
}
