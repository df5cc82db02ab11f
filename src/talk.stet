// Answers one caller's commands in turn, on a machine of its own.
import tasks
import server/listener { Connection }
import ./commands { run }
import ./job { Job }
import ./machine { keeps_all_but_to_resend, Machine, SettingName }
import ./protocol { attempted_settings }
import ./reading { max_line_size, parse_or_skip }
import ./refusal { Refusal }

// Returns after an unknown command or a cancel, and fails if a read or a write does.
pub fn answer_commands(edit connection: Connection) {
  // No job starts while the caller's latest attempt at any setting is a refused one.
  claim before Job.new(_, _) {
    every name: SettingName { is_settled(name) }
  }

  var machine = Machine.new()

  // Yielding keeps a caller who sends many commands at once from holding up the others.
  while tasks.yield_now() {
    invariant every name: SettingName { is_settled(name) or machine.to_resend.has(name) }

    connection.mark_idle()  // A shutdown doesn't wait for a connection that is between requests.
    line = connection.read_line(max_line_size)
    if line.trim().is_empty() { continue }

    var reply = answer(edit machine, line, edit connection) catch Refusal(refusal) {
      connection.send(refusal.reply())

      // The client may be speaking another protocol, so its later lines mustn't run as commands.
      if refusal is :unknown { return }
      continue
    }

    reply.push('\n')
    connection.send(reply)
  }
}

// Whether each attempt at the setting that was refused has been followed by one that was taken.
spec fn is_settled(name: SettingName) -> Bool {
  after answer(_, line, _) failed _ {
    not attempted_settings(line).has(name)
      or any answer(_, later, _) returned _ { attempted_settings(later).has(name) }
  }
}

fn answer(edit machine: Machine, line: [u8], edit connection: Connection) -> Text {
  claim if fails { keeps_all_but_to_resend(old machine, machine) }

  // A setting has to be sent again from when it's refused until it's taken, whatever else is sent.
  claim every name: SettingName {
    if attempted_settings(line).has(name) {
      if succeeds or fails Refusal(_) { machine.to_resend.has(name) == fails }
    } else {
      machine.to_resend.has(name) == (old machine).to_resend.has(name)
    }
  }

  run(edit machine, parse_or_skip(line, edit connection), edit connection) catch Refusal(refusal) {
    machine.note_refused(attempted_settings(line))
    fail refusal
  }
}
