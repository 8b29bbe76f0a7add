// How the report writes times and lines.
import printf

pub fn duration(seconds: Int) -> Text {
  require seconds >= 0

  if seconds < 60 { return "{seconds}s" }
  if seconds % 60 == 0 { "{seconds / 60}m" } else { "{seconds / 60}m{(seconds % 60).zero_pad(2)}s" }
}

expect [0, 59, 60, 3725].map(duration).join(" ") == "0s 59s 1m 62m05s"

// Names come from the log, so they mustn't be able to start a line or control the terminal.
pub fn lines(texts: [Text]) -> Text {
  texts.map(text => printf.replace_control_chars(text) + "\n").join("")
}

expect lines(["Şiş\n\u{1b}", "b"]) == "Şiş\u{fffd}\u{fffd}\nb\n"
