// drill BACKUPS --scratch FOLDER --space SIZE
import cli
import io
import settings as units
import system
import time { Timestamp }
import ./age { AgeLimit, MaxAge }
import ./audit { Audit }
import ./auditors
import ./catalog { Group, Invalid }
import ./printing
import ./rehearsal { Coverage, Typos }
import ./report { Report, Verdict }
import ./restore
import ./scratch { Halted }
import ./setup { Folders, Settings, WorkerCount }
import ./trials
import ./unread
import ./workers

// Restores each group of databases in BACKUPS/catalog.json to one common moment, and verifies it.
data Options {
  backups: cli.File,
  scratch: cli.File,      // the folder to restore into
  space: Text,            // the most scratch space to use at once, such as 500M or 20G
  jobs: WorkerCount = 4,  // the most databases to restore at once
  target: Timestamp?,     // recover to this moment or before, such as 2027-01-06T02:00:00Z
  max_age: MaxAge?,       // the oldest that a recovered moment may be, such as 24h
  audit: Bool,            // examine every piece first, and say which moments are restorable
  without: List<Text>,    // set aside the catalog's pieces in this file or folder
  json: Bool,             // print the report as JSON
  no_times: Bool,         // leave out each time taken, so that reports can be compared
}

Options is cli.Cli {
  backups as "BACKUPS",
  scratch as "--scratch FOLDER",
  space as "--space SIZE",
  jobs as "-j --jobs N",
  target as "--target TIME",
  max_age as "--max-age DURATION",
  without as "--without PATH"
}

// All that's ever written is the scratch folder, and the scratch files of a restore or an audit.
claim never uses files except [
  files.read,
  io.Folder.open_or_create,
  restore.restore,
  trials.examine,
]

// The report's verdict has the other exit codes.
const could_not_run: u8 = 2

fn parse_space(text: Str) -> Size? { Size.of(try units.SizeBase.binary.parse_size(text)) }

// The moment is at most `max_age` before `end`.
spec fn is_recent(moment: Timestamp, max_age: Duration, end: Timestamp) -> Bool {
  seconds = end.to_parts().0 - moment.to_parts().0
  nanos = end.to_parts().1 - moment.to_parts().1
  seconds * 1_000_000_000 + nanos <= max_age.micros() * 1000
}

spec fn are_as_asked(folders: Folders, settings: Settings, options: Options) -> Bool {
  (any io.Folder.open_or_create(_) returned opened { identical(opened, folders.scratch) })
    and (any io.Folder.open_to_read(path) returned opened {
      path == options.backups.path() and identical(opened, folders.backups)
    })
    and parse_space(options.space) == settings.space
    and settings.worker_count == options.jobs
    and settings.target_time == options.target
}

spec fn as_rehearsed(parsed: [Group], options: Options) -> [Group] {
  if options.without.is_empty() { parsed } else { rehearsal.set_aside(parsed, options.without) }
}

fn drill(options: Options) -> Report {
  // The scratch folder is only opened once it's known to be outside the backups.
  claim before io.Folder.open_or_create(path) {
    path == options.scratch.path() and io.is_within(path, options.backups.path()) returned false
  }

  // The auditors get the catalog's groups, with what's set aside marked. So do the workers, less
  // any damage that an audit found.
  claim before auditors.run(groups, folders, settings) {
    are_as_asked(folders, settings, options)
      and last catalog.parse returned parsed
      and groups == as_rehearsed(parsed, options)
  }

  claim before workers.run(groups, folders, settings) {
    are_as_asked(folders, settings, options)
      and last catalog.parse returned parsed
      and if options.audit {
        last auditors.run returned found
          and groups == audit.without_damage(as_rehearsed(parsed, options), found)
      } else {
        groups == as_rehearsed(parsed, options)
      }
  }

  claim before Report.new(_, _, _, audits, _) {
    if options.audit {
      last auditors.run returned found and audits == found
    } else {
      audits is none
    }
  }

  // The workers' results only reach the report once the unread pieces in the same folder are
  // checked.
  claim before unread.check_groups(folder, results) {
    last workers.run(_, folders, _) returned found
      and found == results
      and identical(folder, folders.backups)
  }

  claim before Report.new(results, _, _, _, _) {
    last unread.check_groups returned checked and checked == results
  }

  claim if succeeds { last Report.new returned made and made == result }

  // A rehearsal never passes for an ordinary drill.
  claim if succeeds { (result.without is none) == options.without.is_empty() }

  // Old backups never pass as clean, and recent ones are never called stale.
  claim if succeeds {
    any Clock.now() returned now {
      every group in result.groups {
        is_too_old = options.max_age is some(max_age)
          and group.recovered is some(moment)
          and not is_recent(moment, max_age, options.target else Timestamp.of(now))
        group.stale == is_too_old and not (is_too_old and result.verdict is :clean)
      }
    }
  }

  start = Clock.monotonic()
  began = Timestamp.of(Clock.now())
  age_limit = options.max_age.map(max_age => AgeLimit { max_age, as_of: options.target else began })
  space = parse_space(options.space)
    else fail Halted { message: "--space must be a size, such as 20G" }

  backups = io.Folder.open_to_read(options.backups.path())
  var groups = catalog.parse(backups.read("catalog.json"))
  var without: List<Coverage>? = none
  if not options.without.is_empty() {
    without = rehearsal.check_paths(groups, options.without)
    groups = rehearsal.set_aside(groups, options.without)
  }

  if io.is_within(options.scratch.path(), options.backups.path()) {
    fail Halted { message: "--scratch must be outside the backup folder" }
  }

  folders = Folders { backups, scratch: io.Folder.open_or_create(options.scratch.path()) }
  settings = Settings { space, worker_count: options.jobs, target_time: options.target }
  var audits: List<List<Audit>>? = none
  if options.audit {
    found = auditors.run(groups, folders, settings)
    groups = audit.without_damage(groups, found)
    audits = found
  }

  results = unread.check_groups(folders.backups, workers.run(groups, folders, settings))
  Report(results, age_limit, Clock.monotonic() - start, audits, without)
}

fn give_up(message: Str) -> u8 {
  io.report(could_not_run, "drill: {system.unquoted_line(message)}")
}

// The exit codes as README.md gives them.
spec fn promised_code(verdict: Verdict) -> Int {
  match verdict {
    :clean => 0
    :degraded => 3
    :failed => 1
  }
}

fn main() -> u8 {
  claim before drill(given) {
    any cli.read<Options>(_, _, _, _, _) returned options { identical(given, options) }
  }

  // Only --help or a wrong command line can end it without a drill.
  claim drill called or cli.read<Options> failed _

  // The exit code is the verdict's, unless the drill or its report couldn't be finished.
  claim drill never failed or result == 2
  claim every drill(_) returned found {
    result == if io.write_stdout failed _ { 2 } else { promised_code(found.verdict) }
  }

  options = cli.read<Options>("drill") catch e { return cli.report(e) }
  var found = drill(options) catch e {
    return match e {
      Invalid(invalid) => give_up("catalog.json: {invalid.message}")
      Typos(typos) => give_up(typos.message())
      Halted(halted) => give_up(halted.message)
      io.Error(error) => give_up(error.unquoted())
    }
  }

  if options.no_times { found.drop_times() }
  output = if options.json { printing.as_json(found) } else { printing.as_text(found) }
  io.write_stdout(output) catch e { return give_up("the report was lost: {e}") }

  found.verdict.exit_code
}
