// label-escrow FEATURES OUTCOMES --seed N --out FOLDER
must not panic

import cli
import file_trees { TreeWriter }
import io
import system
import ./config { Config }
import ./counts { Counts }
import ./escrow { Escrow }
import ./failures { BadInput, BadOption, NotSaved }
import ./inputs { Row }
import ./join
import ./mixing
import ./options { Options, are_final_labels }
import ./rules
import ./saving { save }
import ./times
import ./whitespace

// A run writes nothing but the one folder, so its files can't come from different joins.
claim never uses files except [files.read, file_trees.save_tree_with, TreeWriter.add_file]
claim before file_trees.save_tree_with(_) inside save { file_trees.save_tree_with never called }
claim before save(_) inside run { save never called }

// Any other way to print lets the runtime replace the exit code when the output is lost.
claim never uses Console except [cli.read, cli.report, io.write_stdout]

fn main() -> u8 {
  claim before run(given) {
    any cli.read<Options> returned parsed { identical(given, parsed) }
  }

  // A valid command line is always run, and exits with 0 just when the folder was saved.
  claim not cli.read<Options> returned _ or (run called and (result == 0) == (save returned _))

  options = cli.read<Options>("label-escrow") catch e { return cli.report(e) }
  run(options) catch failure {
    return match failure {
      BadInput(cause) => report_error(1, cause.message())
      BadOption(cause) => report_error(2, cause.message())
      NotSaved(cause) => report_error(3, cause.message())
    }
  }

  0
}

fn run(options: Options) {
  // What's saved keeps the spec's rules, judged by the cells of the files.
  claim before save(_, header, saved) {
    any inputs.read_features(features_file) returned _ {
      any inputs.read_outcomes(outcomes_file) returned _ {
        any Options.check returned checked {
          rules.are_kept(features_file, outcomes_file, checked, header, saved)
        }
      }
    }
  }

  // No row is labeled from a window that hasn't ended yet.
  claim before save(_, _, saved) {
    any Options.check returned checked {
      any Clock.now returned now {
        every example in saved.train + saved.test { has_closed(checked, example.row, now) }
      }
    }
  }

  // The options are checked against the computer's clock, before either file is read.
  claim before Options.check(given, now) {
    identical(given, options) and last Clock.now returned moment and now == moment
  }

  claim before read_input(_) { Options.check returned _ }

  // What's saved is the join of the two files that were named, with the options that were given.
  claim before inputs.read_features(text, layout) {
    is_text_of(options.features, text)
      and (last Options.check returned checked and identical(layout, checked.layout))
  }

  claim before inputs.read_outcomes(text, layout, final_labels) {
    is_text_of(options.outcomes, text)
      and are_final_labels(final_labels, options.final_labels)
      and (last Options.check returned checked and identical(layout, checked.layout))
  }

  claim before join.join(rows, outcomes, given) {
    options.is_config(given)
      and (last inputs.read_features returned found and rows == found.rows)
      and (any inputs.read_outcomes returned escrow { identical(outcomes, escrow) })
  }

  claim before save(folder, header, saved) {
    identical(folder, options.out)
      and (last inputs.read_features returned found
        and header == found.header + [whitespace.trim(options.label_column)])
      and (last join.join returned joined and identical(saved, joined))
  }

  // A date is never compared with a timestamp in a zone that the user didn't give.
  claim before join.join(rows, escrow, _) { not lacks_zone(options, rows, escrow) }

  claim if succeeds { save returned _ }

  // It only gives up if the options won't do, if a zone is lacking, or if a file can't be read, is
  // refused by its reader, or can't be saved.
  claim if fails {
    Options.check failed
      or read_input failed
      or inputs.read_features failed
      or inputs.read_outcomes failed
      or save failed
      or (last inputs.read_features returned found
        and any inputs.read_outcomes returned escrow { lacks_zone(options, found.rows, escrow) })
  }

  config = options.check(Clock.now())
  features = inputs.read_features(
    read_input(options.features),
    config.layout,
  ) catch inputs.Problem(problem) {
    fail BadInput.refused(options.features, problem)
  }

  held = inputs.read_outcomes(
    read_input(options.outcomes),
    config.layout,
    config.final_labels(),
  ) catch inputs.Problem(problem) {
    fail BadInput.refused(options.outcomes, problem)
  }

  if mixing.find_unzoned(features.rows, held.outcomes, config) is some(mix) {
    fail BadInput.mixed(mix, options.features, options.outcomes)
  }

  dataset = join.join(features.rows, held, config)
  proof rules.follow_from_the_join(features, held, config, dataset)
  counts = Counts(features.rows, held, dataset, config)
  save(options.out, features.header + [config.layout.label], dataset)
  print_counts(options.out, counts)
}

fn read_input(file: cli.File) -> Text {
  claim if succeeds {
    any io.read_text(path) returned text { identical(path, file.path()) and text == result }
  }

  claim if fails { io.read_text failed }
  claim before io.read_text(_, max_bytes) { max_bytes == system.no_limit }

  io.read_text(file.path()) catch e { fail BadInput.unreadable(e) }
}

// The folder is saved by now, so losing the counts is only worth a warning.
fn print_counts(folder: cli.File, counts: Counts) {
  io.write_stdout("{counts.summary()}\n") catch e {
    print_message("saved {folder.text()}, but couldn't print the counts: {e.unquoted()}")
  }
}

fn report_error(exit_code: u8, message: Str) -> u8 {
  print_message(message)
  exit_code
}

fn print_message(message: Str) { Log.line("label-escrow: {system.unquoted_line(message)}") }

// The rest defines the terms that the claims use.

spec fn has_closed(config: Config, row: Row, now: Moment) -> Bool {
  if config.window is some(given) {
    row.cutoff is some(cutoff)
      and given.end_for(cutoff, config.layout.notation) is some(end)
      and end <= now.micros() * 1000
  }
}

spec fn lacks_zone(options: Options, rows: [Row], held: Escrow) -> Bool {
  until = options.observed_until.map(text => times.form_of(whitespace.trim(text)))
  options.date_zone is none
    and not options.assume_utc
    and mixing.is_mixed(rows, held.outcomes, until)
}

spec fn is_text_of(file: cli.File, text: Str) -> Bool {
  any read_input(named) returned contents { identical(named, file) and contents == text }
}
