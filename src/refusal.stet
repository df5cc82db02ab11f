// Why a command was refused. A refused command changes nothing.
pub type Refusal = unknown | usage(form: Text) | range(what: Text, low: Int, high: Int)

// The first word is for programs, and the rest is for people.
pub fn Refusal.reply(self) -> Text {
  reason = match self {
    :unknown => "unknown command"
    :usage(form) => "usage {form}"
    :range(what, low, high) => "range {what} must be a whole number from {low} to {high}"
  }

  "ERR {reason}"
}
