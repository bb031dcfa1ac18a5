// Reads the command line and the files, and prints the sheet.
import cli
import io
import system
import time
import zone { Zone }
import ./inbox
import ./mail { differ_only_in_rulings }
import ./menu { Menu }
import ./rulings
import ./sheet

// Prints the kitchen's prep sheet from a mailbox of lunch orders.
data Options {
  mailbox: cli.File,       // the morning's orders, as an mbox file
  menu: cli.File,          // the day's dishes, one on each line, as in "Tomato soup = soup"
  cutoff: time.TimeOfDay,  // orders must be received before this local time, such as 10:30
  date: time.Date?,        // the cutoff's day, such as 2027-01-07, if it isn't today
  rulings: cli.File?,      // what the cook says that messages are, as in "#2 at 09:05:00 is Soup"
}

Options is cli.Cli {
  mailbox as "MAILBOX",
  menu as "MENU",
  cutoff as "--cutoff HH:MM",
  date as "--date YYYY-MM-DD",
  rulings as "--rulings FILE"
}

type UnclearCutoff {}

UnclearCutoff is Shown {
  fn text(self) -> LogLine {
    "the clocks change that day, and skip or repeat the cutoff's time"
  }
}

fn cutoff_of(options: Options, local: Zone, now: Moment) -> Moment {
  date = options.date else local.to_local(now).date
  :unique(cutoff) = local.to_moment(zone.LocalTime { date, time: options.cutoff })
    else fail UnclearCutoff {}
  cutoff
}

fn make_sheet(options: Options) -> Text {
  // The sheet has all the mail that was read, the menu it was read by, and the cutoff asked for.
  claim if succeeds {
    any sheet.render(morning) returned text {
      result == text
        and any cutoff_of(asked, _, _) returned at { asked == options and at == morning.cutoff }
        and any inbox.read(_, used) returned read {
          differ_only_in_rulings(read, morning.mails)
            and (options.rulings is not none or read == morning.mails)
            and used == morning.menu
        }
    }
  }

  // If there's a file of rulings, they were all accepted, and the sheet is made from the outcome.
  claim before sheet.render(morning) {
    if options.rulings is not none {
      any rulings.apply(_, _) returned ruled {
        identical(ruled, morning) and morning.has_rulings_file
      }
    }
  }

  local = zone.local(system.time_zone())
  now = Clock.now()
  cutoff = cutoff_of(options, local, now)
  menu = Menu.parse(io.read_text(options.menu.path()))
  mails = inbox.read(io.read(options.mailbox.path()), menu)
  var morning = sheet.Morning { menu, mails, cutoff, zone: local }
  if options.rulings is some(file) { morning = rulings.apply(io.read_text(file.path()), morning) }
  if now < cutoff {
    io.print_error("lunch-tally: warning: the cutoff hasn't passed yet")
  }

  sheet.render(morning)
}

fn main() -> u8 {
  claim before io.write_stdout(bytes) {
    any make_sheet(_) returned text { bytes == text.bytes }
  }

  claim if result == 0 {
    after make_sheet(_) returned _ { io.write_stdout returned _ }
  }

  options = cli.read<Options>("lunch-tally") catch e { return cli.report(e) }
  text = make_sheet(options) catch e { return io.report(2, "lunch-tally: {e}") }
  io.write_stdout(text) catch e { return io.report(3, "lunch-tally: output was lost: {e}") }
  0
}
