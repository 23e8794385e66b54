// The ways in which a run can fail, each with its message for the user.

pub type Failure = bad_input(Text) | lost_report(Text) | lost_sheets(Text) | lost_held(Text)

pub fn Failure.message(self) -> Str {
  match self {
    :bad_input(text) | :lost_report(text) | :lost_sheets(text) | :lost_held(text) => text
  }
}

pub fn Failure.exit_code(self) -> u8 {
  if self is :bad_input(_) { 2 } else { 3 }
}
