// There's room for 30 characters.
const paper = Paper { width: 365, height: 20 }

fn text(characters: [Code]) -> Mark {
  Mark { x: 7, y: 2, width: 12 * characters.size - 2, height: 18, ink: :text(2, characters) }
}

// The words on the second of 1,200 pages.
fn printed(words: Str, id: Str) -> Mark? {
  fill_in(text(collapse(words.bytes)), Values.new(id, 1, 1200), paper)
}

test "each field is filled in wherever it is, and numbers are plain digits" {
  expect printed(`{id} page {page} of {pages}`, "A-1") == text("A-1 page 2 of 1200")
  expect printed(`{pages}{page}{id}{id}{page}`, "x") == text("12002xx2")
}

test "any other braces are just characters" {
  words = each(`{ID}`, `{ id}`, `{pag`, `page}`, `{pagess}`, `{}`, `}id{`)
  expect printed(words, "A") == text(words) and not are_in(text(collapse(words.bytes)))
}

test "what's filled in isn't searched again" {
  expect printed(`{id} {{page}}`, `{page}`) == text(`{page} {2}`)
  expect printed(`{{id}} {{id}s}`, "page") == text(`{page} {pages}`)
}

test "a filled-in text may reach the edge of the paper, but not cross it" {
  id = "x".repeat(26)
  expect printed(`{id}{pages}`, id) == text("{id}1200")
  expect printed(`{id}{pages}.`, id) is none
  expect printed(`{id}`, "x".repeat(70_000)) is none
}
