// Reads a job a line at a time, so that only one notice is in memory. README.md has the format.
import ./fields { Values }
import ./marks { read_fill, read_image, read_text }
import ./page { Mark, Paper, Replacements }
import ./problem { Problem }
import ./words { Words }

// `form` counts the job's forms from 0. Its marks are drawn before the page's own, and those in
// `filled` take the places of its texts that have fields.
pub data Page { form: Size?, filled: Replacements = Map(), marks: List<Mark> }
pub data Notice { id: Text, pages: List<Page> }

// A notice that can't be printed, and its first mistake.
pub data Faulty { id: Text, line_number: Int, problem: Problem }

// A finished part of a job. The paper always comes first.
pub type Part = paper(Paper) | form(List<Mark>) | notice(Notice) | faulty(Faulty)

// A notice that's still being read. Its texts that have fields wait for its end, in the order of
// their lines, since only then is its number of pages known.
data Draft { id: Text, pages: List<Page> = [], unfilled: List<Unfilled> = [] }

// A text with fields, where it goes, and the line to blame if it doesn't fit.
data Unfilled { mark: Mark, page: Size, slot: Slot, line_number: Int }
type Slot = form(Size) | own(Size)

type Open = nothing | form(List<Mark>) | notice(Draft) | faulty(Faulty)

pub type Reader {
  pub readonly line_number: Int = 0,
  paper: Paper? = none,
  forms: Map<Text, Size> = Map(),
  field_texts: List<Map<Size, Mark>> = [],  // Each form's texts that have fields, by position.
  open: Open = :nothing,

  // Where the open notice has an `end`, until a later line shows whether that was its last.
  end_line: Int? = none,
}
  claim @open is :nothing or @paper is not none
  claim @end_line is none or @open is :notice(_) | :faulty(_)

pub fn Reader.new() -> Reader { Reader {} }

const byte_order_mark = "\u{feff}"

// Call this with each line before it's read. It returns the notice above, if the line shows that it
// has ended. That notice is whole even if the line then stops the job.
pub fn Reader.close_before(edit self, line: [u8]) -> Part? {
  // A notice is closed just when it has an end, and the next line isn't more of it.
  claim (result is not none)
    == (old @end_line is not none
      and keyword_of(line) is some(keyword)
      and keyword is not "page" | "fill" | "text" | "image" | "end")

  claim if result is none { identical(self, old self) } else { @has_closed(old self, result) }

  if @end_line is none { return none }
  match try keyword_of(line) {
    "page" | "fill" | "text" | "image" | "end" => none
    else => @close_notice()
  }
}

// The reader has handed over its notice, which is still held for any mistake that was found in it.
spec fn Reader.has_closed(self, before: Reader, part: Part?) -> Bool {
  identical(self, Reader { ..before, open: :nothing, end_line: none })
    and part is some(:notice(_) | :faulty(_))
    and if before.open is :faulty(first) { part == :faulty(first) }
}

// Returns the paper or the form that this line finishes, if there is one. It fails for a mistake
// that stops the job.
pub fn Reader.read(edit self, line: [u8]) -> Part? {
  @line_number += 1
  var words = Words {
    rest: if @line_number == 1 { line.strip_prefix(byte_order_mark) else line } else { line },
  }

  keyword = try words.keyword()
  @read_words(keyword, edit words)
}

fn Reader.read_words(edit self, keyword: [u8], edit words: Words) -> Part? {
  // Inside a notice, only these three lines stop the job. No other changes the paper or the forms,
  // or closes the notice, and only an end leaves it ready to be closed.
  claim if old @open is :notice(_) | :faulty(_) {
    fails == (keyword == "paper" or keyword == "form" or keyword == "notice")
  }

  claim if succeeds and old @open is :notice(_) | :faulty(_) {
    @paper == old @paper
      and identical(@forms, old @forms)
      and identical(@field_texts, old @field_texts)
      and result is none
      and @open is :notice(_) | :faulty(_)
      and @end_line == if keyword == "end" { some(@line_number) } else { none }
  }

  // A notice that has a mistake stays held, for that first one.
  claim if succeeds and old @open is :faulty(first) { @open == :faulty(first) }

  // One that goes on after an end is held.
  claim if succeeds and old @end_line is not none { @open is :faulty(_) }

  if keyword == "paper" { return :paper(@set_paper(edit words)) }

  paper = @paper else fail Problem.no_paper
  if @end_line.take() is some(end_line) { @hold_notice(:stray_end, end_line) }
  @apply(keyword, edit words, paper) catch problem {
    // Inside a notice, these mean that its end is missing, so there's no telling whose lines are
    // whose.
    if keyword == "form" or keyword == "notice" { fail problem }
    @hold_notice(problem, @line_number)
  }

  if keyword == "end" { @read_end() } else { none }
}

fn Reader.apply(edit self, keyword: [u8], edit words: Words, paper: Paper) {
  proved require @paper is not none

  match keyword {
    "fill" => @add(read_fill(edit words, paper))
    "text" => @add(read_text(edit words, paper))
    "image" => @add(read_image(edit words, paper))
    "form" => @open_form(words.last_name())
    "notice" => @begin(:notice(Draft { id: words.last_name() }))
    "page" => @open_page(if words.is_done() { none } else { words.last_name() })
    "end" => {
      if not words.is_done() { fail Problem.extra_words }
      if @open is :notice(notice) and notice.pages.is_empty() { fail Problem.no_pages }
    }
    else => fail Problem.unknown_word
  }
}

// Fails with the problem if there's no notice to hold.
fn Reader.hold_notice(edit self, problem: Problem, line_number: Int) {
  match @open {
    :nothing | :form(_) => fail problem
    :notice(notice) => @open = :faulty(Faulty { id: notice.id, line_number, problem })
    :faulty(_) => {}
  }
}

pub fn Reader.is_between_parts(self) -> Bool { @open is :nothing }

// Whether a notice's `end` has been followed by blank lines or comments, and nothing else yet.
pub fn Reader.is_past_end(self) -> Bool { @end_line is some(end_line) and end_line < @line_number }

// Call this at the end of the input. It returns the job's last part, if that's a notice.
pub fn Reader.finish(edit self) -> Part? {
  claim if old @end_line is none {
    fails or result is none
  } else {
    succeeds and @has_closed(old self, result)
  }

  if @end_line is not none { return @close_notice() }
  if @paper is none { fail Problem.no_paper }
  if @open is not :nothing { fail Problem.cut_short }
  none
}

fn Reader.set_paper(edit self, edit words: Words) -> Paper {
  if @paper is not none { fail Problem.second_paper }
  paper = Paper { width: words.length(:bad_paper), height: words.length(:bad_paper) }
  if not words.is_done() { fail Problem.extra_words }
  @paper = paper
  paper
}

fn Reader.begin(edit self, take open: Open) {
  proved require @paper is not none

  if @open is not :nothing { fail Problem.missing_end }
  @open = open
}

fn Reader.open_form(edit self, name: Str) {
  proved require @paper is not none

  if @forms.has(name) { fail Problem.repeated_form }
  @begin(:form([]))
  @forms[name] = @forms.size
}

fn Reader.open_page(edit self, form_name: Text?) {
  var form: Size? = none
  if form_name is some(name) { form = @forms.get(name) else fail Problem.unknown_form }
  if edit @open is :notice(notice) {
    if form is some(number) {
      for index, mark in @field_texts[number] {
        notice.unfilled.push(Unfilled {
          mark,
          page: notice.pages.size,
          slot: :form(index),
          line_number: @line_number,
        })
      }
    }

    notice.pages.push(Page { form, marks: [] })
  } else {
    fail Problem.misplaced_page
  }
}

fn Reader.add(edit self, take mark: Mark) {
  match edit @open {
    :nothing => fail Problem.misplaced_mark
    :form(marks) => marks.push(mark)
    :notice(notice) => {
      page = Size.of(notice.pages.size - 1) else fail Problem.misplaced_mark
      edit marks = notice.pages[page].marks
      if fields.are_in(mark) {
        notice.unfilled.push(Unfilled {
          mark,
          page,
          slot: :own(marks.size),
          line_number: @line_number,
        })
      }

      marks.push(mark)
    }
    :faulty(_) => {}
  }
}

// A form ends at once, but a notice waits for the next line.
fn Reader.read_end(edit self) -> Part? {
  if @open is :notice(_) | :faulty(_) {
    @end_line = @line_number
    return none
  }

  :form(marks) = replace(edit @open, :nothing) else fail Problem.nothing_to_end
  var texts = Map<Size, Mark>()
  for index, mark in marks {
    if fields.are_in(mark) { texts[index] = mark }
  }

  @field_texts.push(texts)
  :form(marks)
}

fn Reader.close_notice(edit self) -> Part {
  proved require @end_line is not none

  @end_line = none
  match replace(edit @open, :nothing) {
    :nothing | :form(_) => never
    :notice(notice) => notice.fill_in(@paper else never)
    :faulty(faulty) => :faulty(faulty)
  }
}

spec fn Draft.overhangs(self, text: Unfilled, paper: Paper) -> Bool {
  fields.would_overhang(text.mark, Values.new(@id, text.page, @pages.size), paper)
}

fn Draft.fill_in(take self, paper: Paper) -> Part {
  // Every text fits, or the notice is held for the first that doesn't.
  claim match result {
    :notice(_) => every text in old @unfilled { not (old self).overhangs(text, paper) }
    :faulty(faulty) => any at, text in old @unfilled {
      faulty.line_number == text.line_number
        and (old self).overhangs(text, paper)
        and every earlier in (old @unfilled)[..at] { not (old self).overhangs(earlier, paper) }
    }
    :paper(_) | :form(_) => false
  }

  for text in @unfilled {
    mark = fields.fill_in(text.mark, Values.new(@id, text.page, @pages.size), paper)
      else return :faulty(Faulty { id: @id, line_number: text.line_number, problem: :off_paper })

    match text.slot {
      :form(index) => @pages[text.page].filled[index] = mark
      :own(index) => @pages[text.page].marks[index] = mark
    }
  }

  :notice(Notice { id: @id, pages: @pages })
}

fn keyword_of(line: [u8]) -> [u8]? {
  var words = Words { rest: line }
  words.keyword()
}
