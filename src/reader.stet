// Reads a job a line at a time, so that only one notice is in memory. README.md has the format.
import ./draft { Draft }
import ./fields
import ./job { Faulty, Part }
import ./marks { read_fill, read_image, read_text }
import ./page { Mark, Paper }
import ./problem { Mistake, Problem }
import ./words { Words }

type Open = nothing | form(List<Mark>) | notice(Draft)

pub type Reader {
  pub readonly line_number: Int = 0,
  paper: Paper? = none,
  forms: Map<Text, Size> = Map(),
  field_texts: List<Map<Size, Mark>> = [],  // Each form's texts that have fields, by position.
  open: Open = :nothing,

  // Where the open notice has an `end`, until a later line shows whether that was its last.
  end_line: Int? = none,
}
  claim @open is :nothing or @paper is not none
  claim @end_line is none or @open is :notice(_)

pub fn Reader.new() -> Reader { Reader {} }

const byte_order_mark = "\u{feff}"

// Call this with each line before it's read. It returns the notice above, if the line shows that it
// has ended. That notice is whole even if the line then stops the job.
pub fn Reader.close_before(edit self, line: [u8]) -> Part? {
  // A notice is closed just when it has an end, and the next line isn't more of it.
  claim (result is not none)
    == (old @end_line is not none
      and keyword_of(line) is some(keyword)
      and keyword is not "page" | "fill" | "text" | "image" | "end")

  claim if result is none { identical(self, old self) } else { @has_closed(old self, result) }

  if @end_line is none { return none }
  match try keyword_of(line) {
    "page" | "fill" | "text" | "image" | "end" => none
    else => @close_notice()
  }
}

// The reader has handed over its notice, which is still held for any mistake that was found in it.
spec fn Reader.has_closed(self, before: Reader, part: Part?) -> Bool {
  identical(self, Reader { ..before, open: :nothing, end_line: none })
    and part is some(:notice(_) | :faulty(_))
    and if before.open is :notice(draft) and draft.mistake is some(mistake) {
      part == :faulty(Faulty { id: draft.id, mistake })
    }
}

// Returns the paper or the form that this line finishes, if there is one. It fails for a mistake
// that stops the job.
pub fn Reader.read(edit self, line: [u8]) -> Part? {
  @line_number += 1
  var words = Words {
    rest: if @line_number == 1 { line.strip_prefix(byte_order_mark) else line } else { line },
  }

  keyword = try words.keyword()
  @read_words(keyword, edit words)
}

fn Reader.read_words(edit self, keyword: [u8], edit words: Words) -> Part? {
  // Inside a notice, only these three lines stop the job. No other changes the paper or the forms,
  // or closes the notice, and only an end leaves it ready to be closed.
  claim if old @open is :notice(_) {
    fails == (keyword == "paper" or keyword == "form" or keyword == "notice")
  }

  claim if succeeds and old @open is :notice(_) {
    @paper == old @paper
      and identical(@forms, old @forms)
      and identical(@field_texts, old @field_texts)
      and result is none
      and @open is :notice(_)
      and @end_line == if keyword == "end" { some(@line_number) } else { none }
  }

  // A notice that has a mistake stays held, for that first one.
  claim if succeeds and old @open is :notice(draft) and draft.mistake is not none {
    identical(@open, old @open)
  }

  // One that goes on after an end is held.
  claim if succeeds and old @end_line is not none {
    @open is :notice(draft) and draft.mistake is not none
  }

  if keyword == "paper" { return :paper(@set_paper(edit words)) }

  paper = @paper else fail Problem.no_paper
  if @end_line.take() is some(end_line) { @hold_notice(:stray_end, end_line) }
  @apply(keyword, edit words, paper) catch problem {
    // Inside a notice, these mean that its end is missing, so there's no telling whose lines are
    // whose.
    if keyword == "form" or keyword == "notice" { fail problem }
    @hold_notice(problem, @line_number)
  }

  if keyword == "end" { @read_end() } else { none }
}

fn Reader.apply(edit self, keyword: [u8], edit words: Words, paper: Paper) {
  proved require @paper is not none

  match keyword {
    "fill" => @add(read_fill(edit words, paper))
    "text" => @add(read_text(edit words, paper))
    "image" => @add(read_image(edit words, paper))
    "form" => @open_form(words.last_name())
    "notice" => @begin(:notice(Draft.new(words.last_name())))
    "page" => @open_page(if words.is_done() { none } else { words.last_name() })
    "end" => {
      if not words.is_done() { fail Problem.extra_words }
      if @open is :notice(notice) and notice.pages.is_empty() { fail Problem.no_pages }
    }
    else => fail Problem.unknown_word
  }
}

// Fails with the problem if there's no notice to hold.
fn Reader.hold_notice(edit self, problem: Problem, line_number: Int) {
  if edit @open is :notice(draft) {
    draft.hold(Mistake { line_number, problem })
  } else {
    fail problem
  }
}

pub fn Reader.is_between_parts(self) -> Bool { @open is :nothing }

// Whether a notice's `end` has been followed by blank lines or comments, and nothing else yet.
pub fn Reader.is_past_end(self) -> Bool { @end_line is some(end_line) and end_line < @line_number }

// Call this at the end of the input. It returns the job's last part, if that's a notice.
pub fn Reader.finish(edit self) -> Part? {
  claim if old @end_line is none {
    fails or result is none
  } else {
    succeeds and @has_closed(old self, result)
  }

  if @end_line is not none { return @close_notice() }
  if @paper is none { fail Problem.no_paper }
  if @open is not :nothing { fail Problem.cut_short }
  none
}

fn Reader.set_paper(edit self, edit words: Words) -> Paper {
  if @paper is not none { fail Problem.second_paper }
  paper = Paper { width: words.length(:bad_paper), height: words.length(:bad_paper) }
  if not words.is_done() { fail Problem.extra_words }
  @paper = paper
  paper
}

fn Reader.begin(edit self, take open: Open) {
  proved require @paper is not none

  if @open is not :nothing { fail Problem.missing_end }
  @open = open
}

fn Reader.open_form(edit self, name: Str) {
  proved require @paper is not none

  if @forms.has(name) { fail Problem.repeated_form }
  @begin(:form([]))
  @forms[name] = @forms.size
}

const no_texts = Map<Size, Mark>()

fn Reader.open_page(edit self, form_name: Text?) {
  var form: Size? = none
  if form_name is some(name) { form = @forms.get(name) else fail Problem.unknown_form }
  if edit @open is :notice(draft) {
    texts = if form is some(number) { @field_texts[number] } else { no_texts }
    draft.add_page(form, texts, @line_number)
  } else {
    fail Problem.misplaced_page
  }
}

fn Reader.add(edit self, take mark: Mark) {
  match edit @open {
    :nothing => fail Problem.misplaced_mark
    :form(marks) => marks.push(mark)
    :notice(draft) => draft.add_mark(mark, @line_number)
  }
}

// A form ends at once, but a notice waits for the next line.
fn Reader.read_end(edit self) -> Part? {
  if @open is :notice(_) {
    @end_line = @line_number
    return none
  }

  :form(marks) = replace(edit @open, :nothing) else fail Problem.nothing_to_end
  var texts = Map<Size, Mark>()
  for index, mark in marks {
    if fields.are_in(mark) { texts[index] = mark }
  }

  @field_texts.push(texts)
  :form(marks)
}

fn Reader.close_notice(edit self) -> Part {
  proved require @end_line is not none

  @end_line = none
  match replace(edit @open, :nothing) {
    :nothing | :form(_) => never
    :notice(draft) => draft.finish(@paper else never)
  }
}

fn keyword_of(line: [u8]) -> [u8]? {
  var words = Words { rest: line }
  words.keyword()
}
