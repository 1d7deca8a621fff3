// label-escrow FEATURES OUTCOMES --seed N --out FOLDER
must not panic

import cli
import file_trees { TreeWriter }
import io
import system
import tzdata
import zone { Zone }
import ./escrow { Escrow }
import ./failures { BadInput, BadOption, NotSaved }
import ./inputs { Layout, Row }
import ./join
import ./mixing
import ./outputs
import ./rules
import ./saving { save }
import ./times { Form, Notation }
import ./whitespace
import ./window { Window }

// A run writes nothing but the one folder, so its files can't come from different joins.
claim never uses files except [files.read, file_trees.save_tree_with, TreeWriter.add_file]
claim before file_trees.save_tree_with(_) inside save { file_trees.save_tree_with never called }
claim before save(_) inside run { save never called }

// Any other way to print lets the runtime replace the exit code when the output is lost.
claim never uses Console except [cli.read, cli.report, io.write_stdout]

// Labels feature rows with the outcomes that came after them, and splits them by entity into a
// training set and a test set.
data Options {
  features: cli.File,              // CSV with an entity and a cutoff in each row
  outcomes: cli.File,              // CSV with an entity, a time and a label in each row
  seed: u64,                       // the same seed gives the same split
  out: cli.File,                   // a new folder for train.csv, test.csv and withheld.csv
  entity_column: Text = "entity",  // the column of ids, in both files
  cutoff_column: Text = "cutoff",  // the column of cutoffs, in FEATURES
  time_column: Text = "time",      // the column of times, in OUTCOMES
  label_column: Text = "label",    // the column of labels, in OUTCOMES and the output
  ignore_id_case: Bool,            // match and split ids whatever the case of A to Z in them
  date_zone: Text?,                // the time zone of all dates, such as America/New_York
  assume_utc: Bool,                // use UTC wherever no offset or zone is given
  horizon: Text?,                  // how far each row's window reaches, such as 90d or 36h
  observed_until: Text?,           // the outcomes are complete up to and including this time
  default_label: Text?,            // the label for a row with no outcome in its window
  final_labels: List<Text>,        // with a window, each label that ends an entity's story
}

Options is cli.Cli {
  features as "FEATURES", outcomes as "OUTCOMES", seed as "--seed N", out as "--out FOLDER"
  date_zone as "--date-zone NAME", horizon as "--horizon LENGTH"
  observed_until as "--observed-until TIME", default_label as "--default-label TEXT"
  final_labels as "--final-label TEXT"
}

fn Options.layout(self) -> Layout {
  Layout {
    entity: whitespace.trim(@entity_column),
    cutoff: whitespace.trim(@cutoff_column),
    time: whitespace.trim(@time_column),
    label: whitespace.trim(@label_column),
    id_case: if @ignore_id_case { :ignored } else { :exact },
    notation: Notation { assume_utc: @assume_utc, date_zone: @zone() },
    final_labels: read_final_labels(@final_labels),
  }
}

fn Options.zone(self) -> Zone? {
  name = try @date_zone
  found = tzdata.load(name) else fail BadOption.unknown_zone(name)
  found
}

// Returns none if the run has no window.
fn Options.window(self, notation: Notation, now: Moment) -> Window? {
  claim succeeds == (not @wants_window() or @has_valid_window(notation, now))
  claim if succeeds { @is_window(result, notation) }

  if not @wants_window() { return none }
  (some(length), some(until), some(label)) = (@horizon, @observed_until, @default_label)
    else fail BadOption.incomplete_window(@missing_for_window())

  horizon = window.read_horizon(length) else fail BadOption.bad_horizon(length)
  observed_until = times.read_cutoff(whitespace.trim(until), notation)
    else fail BadOption.bad_observed_until(until)
  default_label = read_label("--default-label", label)
  if observed_until > times.instant_at(now) { fail BadOption.observed_in_future(until) }

  Window { horizon, date_zone: notation.date_zone, observed_until, default_label }
}

fn Options.wants_window(self) -> Bool {
  @horizon is not none
    or @observed_until is not none
    or @default_label is not none
    or not @final_labels.is_empty()
}

fn Options.missing_for_window(self) -> List<Text> {
  var names = List<Text>()
  if @horizon is none { names.push("--horizon") }
  if @observed_until is none { names.push("--observed-until") }
  if @default_label is none { names.push("--default-label") }
  names
}

// An argument arrives with some bytes escaped, and a label has to be just what was typed.
fn read_label(option: Str, argument: Str) -> Text {
  claim succeeds == is_valid_label(argument)
  claim if succeeds { is_typed_as(result, argument) }

  label = system.raw_name_bytes(argument).into_text() else fail BadOption.label_not_utf8(option)
  if label.is_blank() { fail BadOption.blank_label(option) }
  label
}

fn read_final_labels(arguments: [Text]) -> Set<Text> {
  claim succeeds == every typed in arguments { is_valid_label(typed) }
  claim if succeeds { are_final_labels(result, arguments) }

  var labels = Set<Text>()
  for typed in arguments {
    labels.add(whitespace.trim(read_label("--final-label", typed)))
  }

  labels
}

fn Options.observed_form(self) -> Form? { times.form_of(whitespace.trim(try @observed_until)) }

fn read_input(file: cli.File) -> Text {
  claim if succeeds {
    any io.read_text(path) returned text { identical(path, file.path()) and text == result }
  }

  claim if fails { io.read_text failed }
  claim before io.read_text(_, max_bytes) { max_bytes == system.no_limit }

  io.read_text(file.path()) catch e { fail BadInput.unreadable(e) }
}

// Without either option, UTC would only be a guess at the dates' zone.
fn Options.states_zone(self) -> Bool { @date_zone is not none or @assume_utc }

fn run(options: Options) {
  // What's saved keeps the spec's rules, judged by the cells of the files.
  claim before save(_, header, saved) {
    any inputs.read_features(features_file) returned _ {
      any inputs.read_outcomes(outcomes_file) returned _ {
        any Options.window returned given {
          rules.are_kept(
            features_file,
            outcomes_file,
            options.layout(),
            options.seed,
            given,
            header,
            saved,
          )
        }
      }
    }
  }

  // No row is labeled from a window that hasn't ended yet.
  claim before save(_, _, saved) {
    any Options.window returned found {
      if found is some(given) {
        any Clock.now returned now {
          every example in saved.train + saved.test { has_closed(given, example.row, now) }
        }
      }
    }
  }

  // The window is checked against the computer's clock, before either file is read.
  claim before Options.window(_, _, now) { last Clock.now returned moment and now == moment }
  claim before read_input(_) { Options.window returned _ }

  // What's saved is the join of the two files that were named, with the options that were given.
  claim before inputs.read_features(text, given) {
    options.is_layout(given) and is_text_of(options.features, text)
  }

  claim before inputs.read_outcomes(text, given) {
    options.is_layout(given) and is_text_of(options.outcomes, text)
  }

  claim before join.join(rows, outcomes, seed, given) {
    seed == options.seed
      and options.is_window(given, options.layout().notation)
      and (last inputs.read_features returned found and rows == found.rows)
      and (any inputs.read_outcomes returned escrow { identical(outcomes, escrow) })
  }

  claim before save(folder, header, saved) {
    identical(folder, options.out)
      and (last inputs.read_features returned found
        and header == found.header + [options.layout().label])
      and (last join.join returned joined and identical(saved, joined))
  }

  // A date is never compared with a timestamp in a zone that the user didn't give.
  claim before join.join(rows, escrow, _, _) { not options.lacks_zone_for(rows, escrow) }

  claim if succeeds { save returned _ }

  // It only gives up if the zone is unknown or lacking, if the window's options won't do, or if a
  // file can't be read, is refused by its reader, or can't be saved.
  claim if fails {
    (options.date_zone is some(name) and tzdata.load(name) is none)
      or (any typed in options.final_labels { not is_valid_label(typed) })
      or Options.window failed
      or read_input failed
      or inputs.read_features failed
      or inputs.read_outcomes failed
      or save failed
      or (last inputs.read_features returned found
        and any inputs.read_outcomes returned escrow { options.lacks_zone_for(found.rows, escrow) })
  }

  layout = options.layout()
  prediction_window = options.window(layout.notation, Clock.now())
  features = inputs.read_features(
    read_input(options.features),
    layout,
  ) catch inputs.Problem(problem) {
    fail BadInput.refused(options.features, problem)
  }

  held = inputs.read_outcomes(read_input(options.outcomes), layout) catch inputs.Problem(problem) {
    fail BadInput.refused(options.outcomes, problem)
  }

  if not options.states_zone()
      and mixing.find(features.rows, held.outcomes, options.observed_form()) is some(mix) {
    fail BadInput.mixed(mix, options.features, options.outcomes)
  }

  dataset = join.join(features.rows, held, options.seed, prediction_window)
  proof rules.follow_from_the_join(features, held, layout, options.seed, prediction_window, dataset)
  counts = outputs.summary(features.rows, held, dataset, prediction_window is not none)
  save(options.out, features.header + [layout.label], dataset)
  print_counts(options.out, counts)
}

// The folder is saved by now, so losing the counts is only worth a warning.
fn print_counts(folder: cli.File, counts: Str) {
  io.write_stdout("{counts}\n") catch e {
    print_message("saved {folder.text()}, but couldn't print the counts: {e.unquoted()}")
  }
}

spec fn Options.is_layout(self, layout: Layout) -> Bool {
  layout.entity == whitespace.trim(@entity_column)
    and layout.cutoff == whitespace.trim(@cutoff_column)
    and layout.time == whitespace.trim(@time_column)
    and layout.label == whitespace.trim(@label_column)
    and (layout.id_case is :ignored) == @ignore_id_case
    and layout.notation.assume_utc == @assume_utc
    and are_final_labels(layout.final_labels, @final_labels)
    and (layout.notation.date_zone is none) == (@date_zone is none)
    and if @date_zone is some(name) { identical(layout.notation.date_zone, tzdata.load(name)) }
}

spec fn Options.has_valid_window(self, notation: Notation, now: Moment) -> Bool {
  (@horizon is some(length) and window.read_horizon(length) is not none)
    and (@observed_until is some(until)
      and times.span_of(whitespace.trim(until), notation) is some(observed)
      and observed.last <= now.micros() * 1000)
    and (@default_label is some(label) and is_valid_label(label))
}

spec fn is_valid_label(argument: Str) -> Bool {
  any label: Text { is_typed_as(label, argument) and not label.is_blank() }
}

spec fn is_typed_as(label: Str, argument: Str) -> Bool { label == system.raw_name_bytes(argument) }

// True if each argument gives a label, without the whitespace around it, and there are no others.
spec fn are_final_labels(labels: Set<Text>, arguments: [Text]) -> Bool {
  (every typed in arguments {
    any label in labels { is_trimmed_from(label, typed) }
  })
    and every label in labels {
      any typed in arguments { is_trimmed_from(label, typed) }
    }
}

spec fn is_trimmed_from(label: Str, argument: Str) -> Bool {
  label == inputs.trimmed(system.raw_name_bytes(argument))
}

spec fn Options.is_window(self, found: Window?, notation: Notation) -> Bool {
  given = found else return not @wants_window()
  (@horizon is some(length) and window.read_horizon(length) == given.horizon)
    and identical(given.date_zone, notation.date_zone)
    and (@observed_until is some(until)
      and times.span_of(whitespace.trim(until), notation)?.last == given.observed_until)
    and (@default_label is some(label) and is_typed_as(given.default_label, label))
}

spec fn has_closed(given: Window, row: Row, now: Moment) -> Bool {
  row.cutoff is some(cutoff)
    and given.end_for(row.cutoff_text, cutoff) is some(end)
    and end <= now.micros() * 1000
}

spec fn Options.lacks_zone_for(self, rows: [Row], held: Escrow) -> Bool {
  @date_zone is none and not @assume_utc and mixing.is_mixed(rows, held.outcomes, @observed_form())
}

spec fn is_text_of(file: cli.File, text: Str) -> Bool {
  any read_input(named) returned contents { identical(named, file) and contents == text }
}

fn print_message(message: Str) { Log.line("label-escrow: {system.unquoted_line(message)}") }

fn report_error(exit_code: u8, message: Str) -> u8 {
  print_message(message)
  exit_code
}

fn main() -> u8 {
  claim before run(given) {
    any cli.read<Options> returned parsed { identical(given, parsed) }
  }

  // A valid command line is always run, and exits with 0 just when the folder was saved.
  claim not cli.read<Options> returned _ or (run called and (result == 0) == (save returned _))

  options = cli.read<Options>("label-escrow") catch e { return cli.report(e) }
  run(options) catch failure {
    return match failure {
      BadInput(cause) => report_error(1, cause.message())
      BadOption(cause) => report_error(2, cause.message())
      NotSaved(cause) => report_error(3, cause.message())
    }
  }

  0
}
