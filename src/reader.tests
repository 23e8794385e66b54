import ./job { Notice, Page }
import ./page { Image, Ink }

fn read_all(text: [u8]) -> List<Part> {
  var unread: List<u8>? = text, parts = List<Part>()
  read(() => unread.take(), keeps_source: false, (part, _) => parts.push(part)) catch mistake {
    fail mistake.problem
  }

  parts
}

const sample = """
  # A comment
  paper 100 50

  form letter
    fill 0 0 100 2
    fill 1 2 3 4 8
  end
  notice A-1
  page letter
    text 5 6 2  Pay #4
  page
    image 92 48 1 f0 0A
  end
  """

test "a job with every kind of line" {
  rule = Mark { x: 0, y: 0, width: 100, height: 2, ink: :fill(16) }
  gray = Mark { x: 1, y: 2, width: 3, height: 4, ink: :fill(8) }
  words = Mark { x: 5, y: 6, width: 70, height: 18, ink: :text(2, "Pay #4".bytes) }
  picture = Image { digits_per_row: 2, digits: [15, 0, 0, 10] }
  logo = Mark { x: 92, y: 48, width: 8, height: 2, ink: :image(1, picture) }
  pages: List<Page> = [Page { form: 0, marks: [words] }, Page { form: none, marks: [logo] }]
  expect read_all(sample) == [
    :paper(Paper { width: 100, height: 50 }),
    :form([rule, gray]),
    :notice(Notice { id: "A-1", pages }),
  ]
}

expect read_all("") fails Problem.no_paper
expect read_all("notice a") fails Problem.no_paper
expect read_all("paper 0 5") fails Problem.bad_paper
expect read_all("paper 5 65536") fails Problem.bad_paper
expect read_all("paper 5 5 5") fails Problem.extra_words

fn problem_with(lines: Str) -> Problem? {
  _ = read_all("paper 100 50\n{lines}") catch problem { return problem }
  none
}

test "lines that are out of place" {
  expect problem_with("paper 100 50") == :second_paper
  expect problem_with("circle 1 2 3") == :unknown_word
  expect problem_with("form") == :bad_name
  expect problem_with("notice a b") == :bad_name
  expect problem_with("notice Müller") == :bad_name
  expect problem_with("form é") == :bad_name
  expect problem_with("notice \u{1b}[2J") == :bad_name
  expect problem_with("form a\nend\nform a") == :repeated_form
  expect problem_with("notice a\npage\nnotice b") == :missing_end
  expect problem_with("end") == :nothing_to_end
  expect problem_with("form a\nend\nend") == :nothing_to_end
  expect problem_with("form a\nend\nfill 0 0 1 1\nend") == :misplaced_mark
  expect problem_with("notice a\npage\nend\nending\nend") == :unknown_word
  expect problem_with("form a\nend a") == :extra_words
  expect problem_with("form a\npage") == :misplaced_page
  expect problem_with("fill 0 0 1 1") == :misplaced_mark
  expect problem_with("notice a\npage") == :cut_short
}

// Reads a notice that begins on line 2, and checks that the one after it is read as if it were
// alone.
fn mistake_in(lines: Str) -> (Int, Problem)? {
  next = "notice b\npage\nfill 0 0 1 1\nend"
  parts = read_all("paper 100 50\nnotice a\n{lines}\n{next}")
  expect parts.size == 3 and parts[2] == read_all("paper 100 50\n{next}")[1]
  :faulty(faulty) = parts[1] else return none
  expect faulty.id == "a"
  (faulty.mistake.line_number, faulty.mistake.problem)
}

test "a mistake in a notice holds just that notice" {
  expect mistake_in("page\nend") is none
  expect mistake_in("page b\nend") == (3, :unknown_form)
  expect mistake_in("page a b\nend") == (3, :bad_name)
  expect mistake_in("fill 0 0 1 1\nend") == (3, :misplaced_mark)
  expect mistake_in("\n# No pages\nend") == (5, :no_pages)
  expect mistake_in("page\nend a") == (4, :extra_words)
  expect mistake_in("end a") == (3, :extra_words)
  expect mistake_in("page\ncircle\npage\nfill 0 0 1 1\nfill 0 0 999 1\nend a") == (4, :unknown_word)
}

test "an end anywhere inside a notice holds all of it, and the next is read as usual" {
  lines = ["page", "fill 0 0 1 1", "text 0 0 1 a", "page", "image 0 0 1 f", "end"]
  at = each(0..lines.size)
  stray = each("end", " end ", "end of May")
  skipped = each("", "\n \t\n", "# notice c\n", "end\n")
  problem: Problem = if stray == "end of May" {
    :extra_words
  } else if at == 0 {
    :no_pages
  } else {
    :stray_end
  }

  above = lines[..at].map(line => "{line}\n").join("")
  expect mistake_in("{above}{stray}\n{skipped}{lines[at..].join("\n")}") == (3 + at, problem)
}

test "a notice with no end stops the job, even if it already has a mistake" {
  begun = "form f\nend\nnotice a\n{each("", "page", "oops")}"
  expect problem_with("{begun}\npaper 100 50\nend") == :second_paper
  expect problem_with("{begun}\nform g\nend") == :missing_end
  expect problem_with("{begun}\nform f\nend") == :repeated_form
  expect problem_with("{begun}\nform\nend") == :bad_name
  expect problem_with("{begun}\nnotice b\nend") == :missing_end
  expect problem_with("{begun}\nnotice\nend") == :bad_name
  expect problem_with(begun) == :cut_short
}

fn problem_with_mark(line: Str) -> Problem? { problem_with("form a\n{line}\nend") }

test "marks that can't be drawn" {
  expect problem_with_mark("fill 0 0 0 1") == :bad_fill
  expect problem_with_mark("fill -1 0 1 1") == :bad_fill
  expect problem_with_mark("fill 0 0 1 1 17") == :bad_fill
  expect problem_with_mark("fill 0 0 1 99999999999999999999") == :bad_fill
  expect problem_with_mark("fill 0 0 1 1 1 1") == :extra_words
  expect problem_with_mark("text 0 0 1") == :bad_text
  expect problem_with_mark("text 0 0 1 Łukasz") == :not_in_font('Ł')
  expect problem_with_mark("image 0 0 1") == :bad_image
  expect problem_with_mark("image 0 0 1 ff f") == :bad_image
  expect problem_with_mark("image 0 0 1 fg") == :bad_image
}

fn complaint_about(words: [u8]) -> Text? {
  _ = read_all(concat(["paper 100 50\nform a\ntext 0 0 1 ", words, "\nend"])) catch problem {
    return problem.message()
  }

  none
}

test "a text's mistake is its first character that the font lacks" {
  expect complaint_about("Müller Zoë") is none
  expect complaint_about("é Łukasz Şahin") == "the font doesn't have U+0141"
  expect complaint_about("2×3") == "the font doesn't have U+00D7"
  expect complaint_about("a\tb") == "the font doesn't have U+0009"
  expect complaint_about("\u{80}") == "the font doesn't have U+0080"
  expect complaint_about("e\u{301}") == "the font doesn't have U+0301"
  expect complaint_about("\u{1f600}") == "the font doesn't have U+1F600"
  expect complaint_about(['M', 0xfc, 'l']) == "this text isn't UTF-8"
  expect complaint_about(concat(["Ł", [0xc3]])) == "this text isn't UTF-8"
}

test "each character is one cell wide, and no-break spaces are kept at both ends" {
  parts = read_all("paper 29 9\nform a\ntext 0 0 1  \u{a0}€ü£\u{a0} \nend")
  ink = Ink.text(1, [0xa0, 0x80, 0xfc, 0xa3, 0xa0])
  expect parts[1] == :form([Mark { x: 0, y: 0, width: 29, height: 9, ink }])
}

test "no byte but a space or a tab is passed over, anywhere in a line" {
  line = each("page f", "fill 1 1 2 2 8", "text 1 1 1 a b", "image 1 1 1 f0 0f")
  padding = each(" ", "")
  before = "paper 100 50\nform f\nend\nnotice a\npage\n"
  after = "\r\nend"  // So a carriage return that's put last is still part of the line.
  clean = read_all("{before}{line}{after}")
  padded = "{padding}{line}{padding}"
  for at in 0..=padded.size {
    for code in 0..256 {
      byte = u8(code)

      // A line feed isn't in a line, and a number may begin with 0.
      if byte is ' ' | '\t' | '\n' | '0' { continue }
      expect read_all(concat([before, padded[..at], [byte], padded[at..], after])) != clean
    }
  }
}

test "a mark may reach the edge of the paper, but not cross it" {
  expect problem_with_mark("text 89 41 1 ab") is none
  expect problem_with_mark("text 90 41 1 ab") == :off_paper
  expect problem_with_mark("text 89 42 1 ab") == :off_paper
  expect problem_with_mark("fill 65535 0 65535 1") == :off_paper
  expect problem_with_mark("image 0 0 65535 f") == :off_paper
}

const with_fields = [
  "paper 100 50",
  "form foot",
  "fill 0 0 9 9",
  `text 0 40 1 {id} {page}/{pages}`,
  "end",
  "notice A-1",
  "page foot",
  "page",
  "fill 0 0 9 9",
  `text 0 40 1 {id} {page}/{pages}`,
  "page foot",
  "end",
].join("\n")

fn footer(words: Str) -> Mark {
  Mark { x: 0, y: 40, width: 41, height: 9, ink: :text(1, words.bytes) }
}

test "each page has its own texts and its form's filled in" {
  box = Mark { x: 0, y: 0, width: 9, height: 9, ink: :fill(16) }
  pages: List<Page> = [
    Page { form: 0, filled: Map.of_pairs([(1, footer("A-1 1/3"))]), marks: [] },
    Page { form: none, marks: [box, footer("A-1 2/3")] },
    Page { form: 0, filled: Map.of_pairs([(1, footer("A-1 3/3"))]), marks: [] },
  ]
  expect read_all(with_fields)[2] == :notice(Notice { id: "A-1", pages })
}

test "a field is one character wide when its line is read" {
  expect problem_with_mark(`text 83 41 1 {id}é{pages}`) is none
  expect problem_with_mark(`text 84 41 1 {id}é{pages}`) == :off_paper
  expect problem_with_mark(`text 0 42 1 {page}`) == :off_paper

  // Spelled out, this would be wider than any paper.
  words = `{pages}`.repeat(10_922)
  expect read_all("paper 65535 9\nnotice a\npage\ntext 0 0 1 {words}\nend")[1] is :notice(_)
}

// The notice's tenth page is the first whose number doesn't fit, and begins on line 15.
fn overhang_in(lines: Str) -> (Int, Problem)? {
  job = "paper 100 50\nform f\nedge\nend\nnotice a\n{"page f\n".repeat(9)}{lines}"
  :faulty(faulty) = read_all(job.replace("edge", `text 95 0 1 {page}`))[2] else return none
  (faulty.mistake.line_number, faulty.mistake.problem)
}

test "a text that overhangs once it's filled in holds its notice, at the earliest line" {
  expect overhang_in("edge\npage\nend") is none
  expect overhang_in("page f\nedge\nend") == (15, :off_paper)
  expect overhang_in("page\n\nedge\nedge\npage f\nend") == (17, :off_paper)
  expect overhang_in("edge\npage\npage f\npage f\nend") == (17, :off_paper)
}

test "any other mistake is reported instead of such an overhang" {
  expect overhang_in("page f\noops\nend") == (16, :unknown_word)
  expect overhang_in("page f\nend now") == (16, :extra_words)
}

test "a damaged job is read or refused, and never panics" (position: u16, new_byte: u8?) {
  var text = copy each(sample, with_fields).bytes
  index = Int(position) % text.size
  if new_byte is some(byte) { text[index] = byte } else { text.truncate(index) }
  _ = read_all(text) catch _ { return }
}
