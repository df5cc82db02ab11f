import ./geometry { Point }

// Why a command was refused. A refused command changes nothing, except that a setting has to be
// sent again.
pub type Refusal =
  | usage(form: Text)
  | range(what: Text, low: Int, high: Int)
  | bad_angle
  | no_napkin
  | bad_color(max_size: Int)
  | too_many(what: Text, limit: Int)
  | no_color
  | empty
  | in_design(line: Int, problem: Text)
  | resend(settings: Text)
  | complete
  | missing(command: Text)
  | hits_hoop(stitch: Int, at: Point)
  | busy
  | mid_thread
  | no_alarm
  // The connection is closed after these three.
  | unknown
  | long_line(max_size: Int)
  | full

// The first word is for programs, as are the names after `resend`. The rest is for people.
pub fn Refusal.explain(self) -> Text {
  match self {
    :usage(form) => "usage {form}"
    :range(what, low, high) => "range {what} must be a whole number from {low} to {high}"
    :bad_angle => "range an angle must be from -360 to 360, with at most two decimals"
    :no_napkin => "range the napkin must be one of this order's whose job has ended"
    :bad_color(max_size) => "color a color is a printable word of up to {max_size} bytes"
    :too_many(what, limit) => "limit there may be {limit} {what} at most"
    :no_color => "color a COLOR has to come before the first STITCH"
    :empty => "empty the design has no stitches"
    :in_design(line, problem) => "{problem} (line {line} of the design)"
    :resend(settings) => "resend {settings}"
    :complete => "complete the order has all of its good napkins"
    :missing(command) => "missing {command} has to come first"
    :hits_hoop(stitch, at) => "hoop stitch {stitch} of the design needs the needle at {at.x} {at.y}"
    :busy => "busy a job is under way, so finish it or CANCEL it"
    :mid_thread => "busy a spool can only be changed where the thread is trimmed"
    :no_alarm => "threaded the machine hasn't stopped for a break"
    :unknown => "unknown command"
    :long_line(max_size) => "line a line may have {max_size} bytes"
    :full => "full the server has no room"
  }
}

// The whole reply, with its newline.
pub fn Refusal.reply(self) -> Text { "ERR {@explain()}\n" }
