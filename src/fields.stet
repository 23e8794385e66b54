// The fields in a text's words. Until it's filled in, a field is one character, with a code that
// the font doesn't use.
import ./font { Code }
import ./page { Mark, Paper }

table Field | spelling: Str | code: Code {
  id        | `{id}`        | 1
  page      | `{page}`      | 2
  pages     | `{pages}`     | 3
}

fn is_field(code: Code) -> Bool { Field.id.code <= code <= Field.pages.code }

// Turns each field that's spelled out into its one character.
pub fn collapse(take characters: List<Code>) -> List<Code> {
  if characters.has('{') {
    for field in Field.all {
      characters = characters.replace(field.spelling, [field.code])
    }
  }

  characters
}

pub fn are_in(mark: Mark) -> Bool {
  mark.ink is :text(_, characters) and characters.any(is_field)
}

// What the fields stand for on one page. They're all ASCII, so their bytes are the font's codes.
pub data Values { id: Str, page: Text, pages: Text }

pub fn Values.new(id: Str, page_index: Size, page_count: Size) -> Values {
  Values { id, page: "{page_index + 1}", pages: "{page_count}" }
}

fn Values.get(self, code: Code) -> [Code]? {
  if code == Field.id.code { return @id.bytes }
  if code == Field.page.code { return @page.bytes }
  if code == Field.pages.code { return @pages.bytes }
  none
}

// Returns the mark with its fields filled in, or none if it would then overhang the paper.
pub fn fill_in(mark: Mark, values: Values, paper: Paper) -> Mark? {
  :text(scale, characters) = mark.ink else return mark

  // It's measured before it's built, since an id has no limit and a text may repeat it many times.
  count = characters.sum(code => values.get(code)?.size else 1)
  width = ((count - 1) * font.pitch + font.width) * scale
  if width > paper.width - mark.x { return none }

  var filled = List<Code>()
  filled.reserve(count)
  for code in characters {
    if values.get(code) is some(value) { filled.extend(value) } else { filled.push(code) }
  }

  Mark { ..mark, width, ink: :text(scale, filled) }
}
