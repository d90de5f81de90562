// The command line: runs a command on an inquiry's folder, and words its failures.
import cli
import io
import system
import time { Date }
import zone
import ./conflicts
import ./exhibits { Number }
import ./inquiry { Inquiry }
import ./obligations
import ./planning
import ./register { Bundle, Register }
import ./reports
import ./storage
import ./titles
import ./uncovering { Uncovered }
import ./warnings

// Releases an inquiry's exhibits under its confidentiality orders, and remembers who got what.
data Arguments { command: Command }

type Command =
  | plan(folder: cli.File, PlanOptions)  // show what the next bundle would hold, and write nothing
  | release(folder: cli.File, ReleaseOptions)  // write today's bundle, and record it as sent
  | history(folder: cli.File, HistoryOptions)  // show which version of each exhibit went to whom
  | outstanding(folder: cli.File, OutstandingOptions)  // list the recalled copies that aren't back

data PlanOptions {
  date: Date?,   // look ahead to this date, such as 2027-03-31
  remind: Bool,  // add a reminder for each recipient who has overdue copies
}

data ReleaseOptions {
  uncover: Bool,  // go ahead even if a page shows what its recipient's last copy hid
  remind: Bool,   // add a reminder for each recipient who has overdue copies
}

data HistoryOptions {
  exhibit: Number?,    // show only this exhibit
  recipient: Number?,  // show only this recipient
}

data OutstandingOptions {
  date: Date?,         // look ahead to this date, such as 2027-03-31
  recipient: Number?,  // show only this recipient
}

Arguments is cli.Cli { command as "COMMAND" }
PlanOptions is cli.Cli { date as "--date DATE" }
ReleaseOptions is cli.Cli
HistoryOptions is cli.Cli
OutstandingOptions is cli.Cli { date as "--date DATE" }

// What's published was planned for today, from what the same folder held once it was locked.
claim before storage.publish(folder, current, earlier, bundle, _) {
  last today returned date
    and date == bundle.date
    and last storage.load_register(folder) returned recorded
    and identical(recorded, earlier)
    and last storage.load_inquiry(folder) returned loaded
    and identical(loaded, current)
}

// Without --uncover, nobody is sent anything that their last copy of that page hid.
claim before storage.publish(_, _, earlier, bundle, _) {
  obligations.uncovers_nothing(bundle, earlier)
    or any cli.read<Arguments>(_, _, _, _, _) returned arguments {
      arguments.command is :release(_, options) and options.uncover
    }
}

claim before storage.load_register(_) { io.lock returned _ }
claim before storage.load_inquiry(_) { io.lock returned _ }
claim before storage.load_returns(_, _) { io.lock returned _ }

claim never uses files except [
  files.read,
  io.lock,
  storage.publish,
  storage.finish_publishing,
  storage.clear_unreported,
]

fn today() -> Date { zone.local(system.time_zone()).to_local(Clock.now()).date }

fn warn(messages: [Text]) {
  for message in messages { io.print_error("exhibits: warning: {message}") }
}

// Plans the next bundle from the staff's files, and gives the warnings that `plan` and `release`
// share.
fn prepare_bundle(folder: Path, earlier: Register, date: Date, remind: Bool) -> (Inquiry, Bundle) {
  current = storage.load_inquiry(folder)
  all_returns = storage.load_returns(folder, earlier)
  warn(warnings.find(current, date))
  next = planning.make_plan(current, earlier, date, all_returns, remind)
  warn(warnings.about_overdue_notices(next.outstanding))
  (current, next.bundle)
}

fn plan(folder: Path, options: PlanOptions) -> Text {
  claim never uses files except [files.read, io.lock]

  _lock = io.lock("{folder}/", shared: true)
  date = options.date else today()
  earlier = storage.load_register(folder)
  (current, bundle) = prepare_bundle(folder, earlier, date, options.remind)
  if bundle.deliveries.is_empty() { return reports.nothing_new(earlier, date) }
  warn(uncovering.find(bundle, earlier).map(uncovered => uncovered.text()))
  report = reports.describe_bundle(bundle, titles.for_bundle(bundle, current))
  "{report}This is only a plan. Nothing was written.\n"
}

data WouldUncover { found: List<Uncovered> }

// This prints its own report, since it hasn't finished until that's been written. It holds the lock
// meanwhile, or another release would take it to have been cut off.
fn release(folder: Path, options: ReleaseOptions) {
  // No bundle counts as reported until its warning, and the whole report, have been written.
  claim before storage.clear_unreported(_) {
    any storage.load_unreported(listed_in) returned listed {
      listed_in == folder and every bundle in listed { storage.warn_of_cut_off(bundle) returned _ }
    }
  }

  claim before storage.clear_unreported(_) {
    last write_bundle returned report and io.write_stdout(report.bytes) returned _
  }

  claim if succeeds { storage.clear_unreported(folder) returned _ }

  // It never reports success while a page, a recall or a reminder is owed.
  claim if succeeds {
    last planning.make_plan(planned_from, record, day, returns_used, remind) returned planned
      and remind == options.remind
      and last storage.load_returns(folder, _) returned returns_read
      and returns_read == returns_used
      and last today returned now
      and now == day
      and last storage.load_register(folder) returned recorded
      and identical(recorded, record)
      and last storage.load_inquiry(folder) returned loaded
      and identical(loaded, planned_from)
      and (planned.bundle.deliveries.is_empty()
        or storage.publish(folder, _, _, planned.bundle, _) returned _)
  }

  _lock = io.lock("{folder}/")
  earlier = storage.recover(folder)
  io.write_stdout(write_bundle(folder, earlier, options))
  storage.clear_unreported(folder)
}

// Returns the report. There's no way to choose the date, since any but today's could leave out an
// order that's in force.
fn write_bundle(folder: Path, earlier: Register, options: ReleaseOptions) -> Text {
  date = today()
  (current, bundle) = prepare_bundle(folder, earlier, date, options.remind)
  if bundle.deliveries.is_empty() { return reports.nothing_new(earlier, date) }

  if not options.uncover {
    found = uncovering.find(bundle, earlier)
    if not found.is_empty() { fail WouldUncover { found } }
  }

  all_titles = titles.for_bundle(bundle, current)
  report = reports.describe_bundle(bundle, all_titles)
  storage.publish(folder, current, earlier, bundle, all_titles)
  name = storage.bundle_name(bundle.number)
  "{report}Send each recipient their own folder from bundles/{name}.\n"
}

fn history(folder: Path, options: HistoryOptions) -> Text {
  claim never uses files except [files.read, io.lock]

  _lock = io.lock("{folder}/", shared: true)
  reports.history(storage.load_register(folder), options.exhibit, options.recipient)
}

fn list_outstanding(folder: Path, options: OutstandingOptions) -> Text {
  claim never uses files except [files.read, io.lock]

  _lock = io.lock("{folder}/", shared: true)
  date = options.date else today()
  earlier = storage.load_register(folder)
  current = storage.load_inquiry(folder)
  next = planning.make_plan(current, earlier, date, storage.load_returns(folder, earlier))
  chosen = planning.addressees(current, earlier)
    .filter(to => options.recipient is none or options.recipient == to.number)
  reports.describe_outstanding(next.outstanding, chosen, date)
}

fn print(report: Str) {
  for line in report.lines() { Console.print(line) }
}

// Only `release` prints while it holds the folder's lock.
fn run(command: Command) {
  match command {
    :plan(folder, options) => print(plan(folder.path(), options))
    :release(folder, options) => release(folder.path(), options)
    :history(folder, options) => print(history(folder.path(), options))
    :outstanding(folder, options) => print(list_outstanding(folder.path(), options))
  }
}

fn main() -> u8 {
  arguments = cli.read<Arguments>("exhibits") catch e { return cli.report(e) }
  run(arguments.command) catch e {
    message: Text = match e {
      inquiry.InvalidFile(file) => "{file.name} line {file.mistake.line}: {file.mistake.message}"
      conflicts.Conflict(conflict) => conflict.text()
      register.Damaged(damage) => "the register is damaged: {damage.reason}"
      storage.FolderError(error) => error.text()
      WouldUncover(refusal) => {
        for uncovered in refusal.found { io.print_error("exhibits: {uncovered.text()}") }
        "nothing was released: check orders.txt, and use --uncover if this is meant"
      }
      io.Error(error) => "{error.unquoted()}"
      zone.UnknownZone(error) => "{error}"
    }

    return io.report(1, "exhibits: {system.unquoted_line(message)}")
  }

  0
}
