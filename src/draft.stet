// Builds up a notice as it's read, and fills in its fields once it's whole.
import ./fields { Values }
import ./job { Faulty, Notice, Page, Part }
import ./page { Mark, Paper }
import ./problem { Mistake, Problem }

// A text with fields, where it goes, and the line to blame if it doesn't fit.
data Unfilled { mark: Mark, page: Size, slot: Slot, line_number: Int }
type Slot = form(Size) | own(Size)

pub type Draft {
  pub readonly id: Text,
  pub readonly mistake: Mistake? = none,
  pub readonly pages: List<Page> = [],

  // These wait for the notice's end, since only then is its number of pages known. They're in the
  // order of their lines.
  unfilled: List<Unfilled> = [],
}

pub fn Draft.new(take id: Text) -> Draft { Draft { id } }

// A notice is held for its first mistake, and nothing is added to it after that.
pub fn Draft.hold(edit self, mistake: Mistake) {
  if @mistake is none { @mistake = mistake }
}

// `field_texts` has the form's texts that have fields, by position.
pub fn Draft.add_page(edit self, form: Size?, field_texts: Map<Size, Mark>, line_number: Int) {
  if @mistake is not none { return }
  for index, mark in field_texts {
    @unfilled.push(Unfilled { mark, page: @pages.size, slot: :form(index), line_number })
  }

  @pages.push(Page { form, marks: [] })
}

pub fn Draft.add_mark(edit self, take mark: Mark, line_number: Int) {
  if @mistake is not none { return }
  page = Size.of(@pages.size - 1) else fail Problem.misplaced_mark
  edit marks = @pages[page].marks
  if fields.are_in(mark) {
    @unfilled.push(Unfilled { mark, page, slot: :own(marks.size), line_number })
  }

  marks.push(mark)
}

pub fn Draft.finish(take self, paper: Paper) -> Part {
  if @mistake is some(mistake) { return :faulty(Faulty { id: @id, mistake }) }
  @fill_in(paper)
}

spec fn Draft.overhangs(self, text: Unfilled, paper: Paper) -> Bool {
  fields.would_overhang(text.mark, Values.new(@id, text.page, @pages.size), paper)
}

fn Draft.fill_in(take self, paper: Paper) -> Part {
  // Every text fits, or the notice is held for the first that doesn't.
  claim match result {
    :notice(_) => every text in old @unfilled { not (old self).overhangs(text, paper) }
    :faulty(faulty) => any at, text in old @unfilled {
      faulty.mistake.line_number == text.line_number
        and (old self).overhangs(text, paper)
        and every earlier in (old @unfilled)[..at] { not (old self).overhangs(earlier, paper) }
    }
    :paper(_) | :form(_) => false
  }

  for text in @unfilled {
    mark = fields.fill_in(text.mark, Values.new(@id, text.page, @pages.size), paper) else {
      mistake = Mistake { line_number: text.line_number, problem: :off_paper }
      return :faulty(Faulty { id: @id, mistake })
    }

    match text.slot {
      :form(index) => @pages[text.page].filled[index] = mark
      :own(index) => @pages[text.page].marks[index] = mark
    }
  }

  :notice(Notice { id: @id, pages: @pages })
}
