// Reads a job a line at a time, so that only one notice is in memory. README.md has the format.
import streams
import system
import ./draft { Draft }
import ./fields
import ./job { Faulty, Part }
import ./marks { read_fill, read_image, read_text }
import ./page { Mark, Paper }
import ./problem { Mistake, Problem }
import ./words { Words }

// Calls `handle` with each part of the job, as soon as that part is known to be whole. With
// `keeps_source`, it's also given the part's lines, byte for byte. This fails with a `Mistake` if
// one stops the job.
pub fn read<E>(
  next_bytes: fn() -> List<u8>? fails E,
  keeps_source: Bool,
  handle: fn(take Part, [u8]) fails E,
) {
  var reader = Reader {}, lines = streams.LineReader.new(system.no_limit)
  {
    while lines.next(next_bytes) catch streams.LineTooLong(_) { panic("lines have no limit") } {
      source = if keeps_source { lines.line_with_ending() } else { [] }
      reader.read_line(lines.line(), source, handle)
    }

    if reader.finish() is some(notice) { handle(notice, reader.source) }
  } catch Problem(problem) {
    fail Mistake { line_number: max(reader.line_number, 1), problem }
  }
}

// A form is whole at its `end`. A notice is then only `ending`, until the next line that isn't
// skipped shows whether that end was a stray one.
type Open = nothing | form(List<Mark>) | notice(Draft) | ending(Draft, End)

// An `end` line, and the size of its notice's source up to there.
data End { line_number: Int, source_size: Size }

type Reader {
  line_number: Int = 0,
  paper: Paper? = none,
  forms: Map<Text, Size> = Map(),
  field_texts: List<Map<Size, Mark>> = [],  // Each form's texts that have fields, by position.
  open: Open = :nothing,
  source: List<u8> = [],  // The lines of the latest part.
}
  claim @open is :nothing or @paper is not none

const byte_order_mark = "\u{feff}"

fn Reader.read_line<E>(edit self, line: [u8], source: [u8], handle: fn(take Part, [u8]) fails E) {
  @line_number += 1
  var words = Words {
    rest: if @line_number == 1 { line.strip_prefix(byte_order_mark) else line } else { line },
  }

  keyword = words.keyword() else {
    if @open is not :nothing { @source.extend(source) }
    return
  }

  // The notice above is handed over first, since it's whole even if this line stops the job.
  if @settle_end(keyword) is some(notice) { handle(notice, @source) }
  if @open is :nothing { @source.clear() }
  @source.extend(source)
  if @read_words(keyword, edit words) is some(part) { handle(part, @source) }
}

// Returns the paper or the form that this line finishes, if there is one. It fails for a mistake
// that stops the job.
fn Reader.read_words(edit self, keyword: [u8], edit words: Words) -> Part? {
  proved require @open is not :ending(_, _)

  // Inside a notice, only these three lines stop the job. They mean that its end is missing, so
  // there's no telling whose lines are whose.
  claim if old @open is :notice(_) {
    fails == (keyword == "paper" or keyword == "form" or keyword == "notice")
  }

  // No other changes the paper or the forms, or closes the notice, and only an end leaves it ready
  // to be closed.
  claim if succeeds and old @open is :notice(_) {
    @paper == old @paper
      and identical(@forms, old @forms)
      and identical(@field_texts, old @field_texts)
      and result is none
      and if keyword == "end" {
        @open is :ending(_, end) and end.line_number == @line_number
      } else {
        @open is :notice(_)
      }
  }

  // A notice that has a mistake stays held, for that first one.
  claim if succeeds and old @open is :notice(before) and before.mistake is not none {
    @open is :notice(draft) | :ending(draft, _) and identical(draft, before)
  }

  if keyword == "paper" { return :paper(@set_paper(edit words)) }

  paper = @paper else fail Problem.no_paper
  match keyword {
    "form" => @open_form(words.last_name())
    "notice" => @begin(:notice(Draft.new(words.last_name())))
    "end" => return @read_end(words)
    else => @read_contents(keyword, edit words, paper) catch problem {
      @hold_notice(problem, @line_number)
    }
  }

  none
}

// Returns the form that this line ends, if it ends one.
fn Reader.read_end(edit self, words: Words) -> Part? {
  proved require @open is not :ending(_, _)

  if not words.is_done() { @hold_notice(:extra_words, @line_number) }
  if @open is :notice(draft) and draft.pages.is_empty() { @hold_notice(:no_pages, @line_number) }
  match replace(edit @open, :nothing) {
    :nothing => fail Problem.nothing_to_end
    :form(marks) => {
      @field_texts.push(texts_with_fields(marks))
      :form(marks)
    }
    :notice(draft) => {
      @open = :ending(draft, End { line_number: @line_number, source_size: @source.size })
      none
    }
    :ending(_, _) => never
  }
}

// Decides what a notice's `end` meant, from the first word of the next line. It returns the notice
// if that was its last.
fn Reader.settle_end(edit self, keyword: [u8]) -> Part? {
  claim succeeds and match old @open {
    // A notice that goes on is held, for the stray end unless it has an earlier mistake.
    :ending(before, end) => if keyword is "page" | "fill" | "text" | "image" | "end" {
      stray = Mistake { line_number: end.line_number, problem: :stray_end }
      result is none
        and identical(self, Reader { ..old self, open: @open })
        and @open is :notice(draft)
        and draft.id == before.id
        and draft.mistake == (before.mistake else stray)
    } else {
      @has_closed(old self, result)
    }
    else => result is none and identical(self, old self)
  }

  if @open is not :ending(_, _) { return none }
  if keyword is not "page" | "fill" | "text" | "image" | "end" { return @close_notice() }

  :ending(draft, end) = replace(edit @open, :nothing) else never
  @open = :notice(draft)
  @hold_notice(:stray_end, end.line_number)
  none
}

// Returns the job's last part, if that's a notice.
fn Reader.finish(edit self) -> Part? {
  claim if old @open is :ending(_, _) {
    succeeds and @has_closed(old self, result)
  } else {
    fails or result is none
  }

  if @paper is none { fail Problem.no_paper }
  match @open {
    :nothing => none
    :form(_) | :notice(_) => fail Problem.cut_short
    :ending(_, _) => @close_notice()
  }
}

fn Reader.close_notice(edit self) -> Part {
  proved require @open is :ending(_, _)

  :ending(draft, end) = replace(edit @open, :nothing) else never
  @source.truncate(end.source_size)  // The lines that were skipped since then aren't the notice's.
  draft.finish(@paper else never)
}

// The reader has handed over its notice, which is still held for any mistake that was found in it.
spec fn Reader.has_closed(self, before: Reader, part: Part?) -> Bool {
  identical(self, Reader { ..before, open: :nothing, source: @source })
    and part is some(:notice(_) | :faulty(_))
    and if before.open is :ending(draft, _) and draft.mistake is some(mistake) {
      part == :faulty(Faulty { id: draft.id, mistake })
    }
}

fn Reader.set_paper(edit self, edit words: Words) -> Paper {
  if @paper is not none { fail Problem.second_paper }
  paper = Paper { width: words.length(:bad_paper), height: words.length(:bad_paper) }
  if not words.is_done() { fail Problem.extra_words }
  @paper = paper
  paper
}

fn Reader.begin(edit self, take open: Open) {
  proved require @paper is not none

  if @open is not :nothing { fail Problem.missing_end }
  @open = open
}

fn Reader.open_form(edit self, name: Str) {
  proved require @paper is not none

  if @forms.has(name) { fail Problem.repeated_form }
  @begin(:form([]))
  @forms[name] = @forms.size
}

// Reads a line that belongs inside a form or a notice.
fn Reader.read_contents(edit self, keyword: [u8], edit words: Words, paper: Paper) {
  match keyword {
    "fill" => @add_mark(read_fill(edit words, paper))
    "text" => @add_mark(read_text(edit words, paper))
    "image" => @add_mark(read_image(edit words, paper))
    "page" => @add_page(if words.is_done() { none } else { words.last_name() })
    else => fail Problem.unknown_word
  }
}

const no_texts = Map<Size, Mark>()

fn Reader.add_page(edit self, form_name: Text?) {
  var form: Size? = none
  if form_name is some(name) { form = @forms.get(name) else fail Problem.unknown_form }
  if edit @open is :notice(draft) {
    texts = if form is some(number) { @field_texts[number] } else { no_texts }
    draft.add_page(form, texts, @line_number)
  } else {
    fail Problem.misplaced_page
  }
}

fn Reader.add_mark(edit self, take mark: Mark) {
  match edit @open {
    :nothing | :ending(_, _) => fail Problem.misplaced_mark
    :form(marks) => marks.push(mark)
    :notice(draft) => draft.add_mark(mark, @line_number)
  }
}

// Fails with the problem if there's no notice to hold.
fn Reader.hold_notice(edit self, problem: Problem, line_number: Int) {
  if edit @open is :notice(draft) {
    draft.hold(Mistake { line_number, problem })
  } else {
    fail problem
  }
}

fn texts_with_fields(marks: [Mark]) -> Map<Size, Mark> {
  var texts = Map<Size, Mark>()
  for index, mark in marks {
    if fields.are_in(mark) { texts[index] = mark }
  }

  texts
}
