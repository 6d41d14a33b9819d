// artefact-ledger LEDGER COMMAND
import cli
import io
import system
import command/arguments { Arguments }
import command/commands
import command/report_text
import drift/evaluation
import ledger/refusal { Refusal }
import ledger/store

// A wrong command line exits with 2.
const refused: u8 = 1
const ledger_trouble: u8 = 3
const output_lost: u8 = 4

// No command can write to the log in a way that skips the ledger's rules.
claim never uses files except [store.load, store.append]

fn report(exit_code: u8, message: Str) -> u8 {
  io.report(exit_code, "artefact-ledger: {system.unquoted_line(message)}")
}

fn main() -> u8 {
  given = cli.read<Arguments>("artefact-ledger", reject_repeats: true) catch e {
    return cli.report(e)
  }

  output = commands.run(given.ledger.path(), given.command) catch e {
    return match e {
      store.Refused(refusal) => report(refused, refusal.reason)
      Refusal(reason) => report(refused, "{reason}")
      evaluation.TooFewRepeats(reason) => report(refused, "{reason}")
      report_text.NoReport(reason) => report(refused, "{reason}")
      store.Trouble(trouble) => report(ledger_trouble, "{trouble}")
    }
  }

  io.with_stdout(print => print(output)) catch e {
    return report(output_lost, "the command was carried out, but its output was lost: {e}")
  }

  0
}
