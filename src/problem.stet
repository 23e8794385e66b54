// What can be wrong with a line of a job.

pub type Problem =
  | unknown_word
  | no_paper
  | second_paper
  | bad_paper
  | bad_name
  | extra_words
  | repeated_form
  | unknown_form
  | missing_end
  | nothing_to_end
  | stray_end
  | misplaced_page
  | misplaced_mark
  | no_pages
  | bad_fill
  | bad_text
  | not_utf8
  | not_in_font(Char)
  | bad_image
  | off_paper
  | cut_short

pub table Problem.message(self) -> Text {
  :unknown_word         => "expected paper, form, notice, page, fill, text, image or end"
  :no_paper             => "a job begins with: paper WIDTH HEIGHT"
  :second_paper         => "a job has only one paper size"
  :bad_paper            => "expected: paper WIDTH HEIGHT, each from 1 to 65535"
  :bad_name             => "expected one name, in printable ASCII"
  :extra_words          => "there's more on this line than expected"
  :repeated_form        => "there's already a form with this name"
  :unknown_form         => "no form with this name has been defined"
  :missing_end          => "the form or notice before this has no end"
  :nothing_to_end       => "there's no form or notice to end"
  :stray_end            => "this end is in the middle of the notice"
  :misplaced_page       => "a page has to be in a notice"
  :misplaced_mark       => "a mark has to be in a form or a page"
  :no_pages             => "a notice needs at least one page"
  :bad_fill             => "expected: fill X Y WIDTH HEIGHT, and perhaps a shade from 0 to 16"
  :bad_text             => "expected: text X Y SCALE WORDS"
  :not_utf8             => "this text isn't UTF-8"
  :not_in_font(missing) => "the font doesn't have U+{Int(missing).hex(4).upper_ascii()}"
  :bad_image            => "expected: image X Y SCALE, and rows of hex digits that are equally long"
  :off_paper            => "this mark doesn't fit on the paper"
  :cut_short            => "the job stops in the middle of a form or a notice"
}

pub data Mistake { line_number: Int, problem: Problem }

pub fn Mistake.message(self) -> Text { "line {@line_number}: {@problem.message()}" }
