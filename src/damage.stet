import system

// A file doesn't hold what the store wrote there, and no crash can explain it.
pub data Damaged { file: Text, problem: Text }

pub Damaged is Shown {
  fn text(self) -> LogLine { "{@file} is damaged: {system.unquoted_line(@problem)}" }
}
