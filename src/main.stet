// Reads the command line and the file, prints the report, and chooses the exit code.
import cli
import io
import system
import ./dates
import ./history
import ./numbers
import ./printout { Printout }
import ./renames
import ./replay

// Lists the shares that a QIF history still holds, with when each was bought and what it cost.
// Exits with 1 if anything is flagged, and with 2 if no table can be made.
data Options {
  file: cli.FileOrDash,
  dates: dates.Order?,          // the order of the dates, if the file doesn't settle it
  splits: numbers.SplitStyle?,  // whether a 2-for-1 split is Q20 (quicken) or Q2 (plain)
  renames: List<Text>,          // treat the security OLD as an earlier name of NEW
  account: Text?,               // show only this account's table, changes and totals
}

Options is cli.Cli {
  file as "FILE",
  dates as "--dates",
  splits as "--splits",
  renames as "--rename OLD=NEW",
  account as "--account NAME"
}

fn make_printout(options: Options) -> Printout {
  input = io.reader_or_stdin(options.file.path()).read_all()
  choices = history.Choices {
    order: options.dates,
    splits: options.splits,
    renames: options.renames,
  }

  printout.make(input, choices, options.account)
}

fn mixed_message(mixed: dates.Mixed) -> Text {
  "line {mixed.month_first.line} has the month first ({mixed.month_first.text}), but "
    + "line {mixed.day_first.line} has the day first ({mixed.day_first.text}). "
    + "Correct one, or choose with --dates"
}

fn give_up(message: Str) -> u8 { io.report(2, "qiflots: {system.unquoted_line(message)}") }

fn main() -> u8 {
  options = cli.read<Options>("qiflots") catch e { return cli.report(e) }
  made = make_printout(options) catch e {
    return match e {
      io.Error(reason) => give_up("{reason}")
      history.NoInvestments(_) => give_up("the file has no QIF investment records")
      history.NoSuchAccount(account) =>
        give_up("--account: the file has no shares in \"{account.name}\"")
      dates.Mixed(mixed) => give_up(mixed_message(mixed))
      renames.BadRename(bad) => give_up("--rename: {bad.why}")
      replay.Overflow(at) => give_up("line {at.line} makes a total too large to count")
    }
  }

  io.with_stdout(add => add(made.text)) catch e { return give_up("the output is incomplete: {e}") }

  if made.is_flagged { 1 } else { 0 }
}
