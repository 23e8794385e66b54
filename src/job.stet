// The parts of a job, once they've been read.
import ./page { Mark, Paper, Replacements }
import ./problem { Mistake }

// `form` counts the job's forms from 0. Its marks are drawn before the page's own, and those in
// `filled` take the places of its texts that have fields.
pub data Page { form: Size?, filled: Replacements = Map(), marks: List<Mark> }
pub data Notice { id: Text, pages: List<Page> }

// A notice that can't be printed, and its first mistake.
pub data Faulty { id: Text, mistake: Mistake }

// A finished part of a job. The paper always comes first.
pub type Part = paper(Paper) | form(List<Mark>) | notice(Notice) | faulty(Faulty)
