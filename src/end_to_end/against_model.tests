// Compares whole reports on generated mailboxes and logs with the slow model, and with each other.
import server/scenarios { CommandResult, run_command }
import /src/mail_writer { mailbox_of }
import /src/main { with_files }
import /src/model { Domain, World }

test "the whole report matches the model, and is the same each time" (world: World) with scenarios {
  expected = world.outcome()
  with_files(mailbox_of(world), world.log_text(), () => {
    outcome = run_command("mbox log")
    expect outcome == CommandResult { stdout: expected.report, exit_code: expected.exit_code }
    expect run_command("mbox log") == outcome
  })
}

data Choice { domain: Domain, is_upper_case: Bool, has_final_dot: Bool }

fn Choice.option(self) -> Text {
  name = if @is_upper_case { @domain.text.upper_ascii() } else { copy @domain.text }
  "--only {name}{if @has_final_dot { "." } else { "" }}"
}

test "a report on chosen domains matches the model" (world: World, choices: List<Choice>)
    with scenarios {
  expected = world.outcome(only: choices.map(choice => choice.domain))
  options = choices.map(choice => choice.option()).join(" ")
  with_files(mailbox_of(world), world.log_text(), () => {
    expect run_command("{options} mbox log")
      == CommandResult { stdout: expected.report, exit_code: expected.exit_code }
  })
}

// A report's parts are its domains and its rejected notices, without the summary.
fn parts_of(report: Str) -> List<Text> {
  var parts = report.split_text("\n\n").map(part => copy part)
  _ = parts.pop()
  parts
}

test "--only changes no word of its domain or of a rejection" (world: World) with scenarios {
  with_files(mailbox_of(world), world.log_text(), () => {
    whole = parts_of(run_command("mbox log").stdout)
    for name in ["a.test", "b.test", "idle.test"] {
      expect parts_of(run_command("--only {name} mbox log").stdout)
        == whole.filter(part => part.starts_with("{name} ") or part.starts_with("REJECTED "))
    }
  })
}
