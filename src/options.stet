// Declares the command line, and checks it. Each check is followed by the terms of its claims.
import cli
import system
import tzdata
import zone { Zone }
import ./config { Config }
import ./failures { BadOption }
import ./inputs { Layout }
import ./times { Notation }
import ./whitespace
import ./window { Window }

// Labels feature rows with the outcomes that came after them, and splits them by entity into a
// training set and a test set.
pub data Options {
  features: cli.File,              // CSV with an entity and a cutoff in each row
  outcomes: cli.File,              // CSV with an entity, a time and a label in each row
  seed: u64,                       // the same seed gives the same split
  out: cli.File,                   // a new folder for train.csv, test.csv and withheld.csv
  entity_column: Text = "entity",  // the column of ids, in both files
  cutoff_column: Text = "cutoff",  // the column of cutoffs, in FEATURES
  time_column: Text = "time",      // the column of times, in OUTCOMES
  label_column: Text = "label",    // the column of labels, in OUTCOMES and the output
  ignore_id_case: Bool,            // match and split ids whatever the case of A to Z in them
  date_zone: Text?,                // the time zone of all dates, such as America/New_York
  assume_utc: Bool,                // use UTC wherever no offset or zone is given
  horizon: Text?,                  // how far each row's window reaches, such as 90d or 36h
  observed_until: Text?,           // the outcomes are complete up to and including this time
  default_label: Text?,            // the label for a row with no outcome in its window
  final_labels: List<Text>,        // with a window, each label that ends an entity's story
}

pub Options is cli.Cli {
  features as "FEATURES", outcomes as "OUTCOMES", seed as "--seed N", out as "--out FOLDER"
  date_zone as "--date-zone NAME", horizon as "--horizon LENGTH"
  observed_until as "--observed-until TIME", default_label as "--default-label TEXT"
  final_labels as "--final-label TEXT"
}

// Refuses an unknown zone, and then a window's options if they won't do at this moment.
pub fn Options.check(self, now: Moment) -> Config {
  claim succeeds
    == (@has_valid_zone() and (not @wants_window() or @has_valid_window(@given_notation(), now)))
  claim if succeeds { @is_config(result) }

  notation = Notation { assume_utc: @assume_utc, date_zone: @checked_zone() }
  layout = Layout {
    entity: whitespace.trim(@entity_column),
    cutoff: whitespace.trim(@cutoff_column),
    time: whitespace.trim(@time_column),
    label: whitespace.trim(@label_column),
    id_case: if @ignore_id_case { :ignored } else { :exact },
    notation,
  }

  Config { layout, seed: @seed, window: @checked_window(notation, now) }
}

pub spec fn Options.is_config(self, config: Config) -> Bool {
  config.seed == @seed
    and @is_layout(config.layout)
    and @is_window(config.window, config.layout.notation)
}

spec fn Options.is_layout(self, layout: Layout) -> Bool {
  layout.entity == whitespace.trim(@entity_column)
    and layout.cutoff == whitespace.trim(@cutoff_column)
    and layout.time == whitespace.trim(@time_column)
    and layout.label == whitespace.trim(@label_column)
    and (layout.id_case is :ignored) == @ignore_id_case
    and (layout.notation.date_zone is none) == (@date_zone is none)
    and identical(layout.notation, @given_notation())
}

spec fn Options.given_notation(self) -> Notation {
  date_zone = if @date_zone is some(name) { tzdata.load(name) } else { none }
  Notation { assume_utc: @assume_utc, date_zone }
}

fn Options.checked_zone(self) -> Zone? {
  claim succeeds == @has_valid_zone()

  name = try @date_zone
  found = tzdata.load(name) else fail BadOption.unknown_zone(name)
  found
}

spec fn Options.has_valid_zone(self) -> Bool {
  if @date_zone is some(name) { tzdata.load(name) is not none }
}

// Returns none if the run has no window.
fn Options.checked_window(self, notation: Notation, now: Moment) -> Window? {
  claim succeeds == (not @wants_window() or @has_valid_window(notation, now))
  claim if succeeds { @is_window(result, notation) }

  if not @wants_window() { return none }
  final_labels = read_final_labels(@final_labels)
  (some(length), some(until), some(label)) = (@horizon, @observed_until, @default_label)
    else fail BadOption.incomplete_window(@missing_for_window())

  horizon = window.read_horizon(length) else fail BadOption.bad_horizon(length)
  observed_until = times.read_cutoff(whitespace.trim(until), notation)
    else fail BadOption.bad_observed_until(until)
  default_label = read_label("--default-label", label)
  if observed_until.instant > times.instant_of_moment(now) {
    fail BadOption.observed_in_future(until)
  }

  Window { horizon, observed_until, default_label, final_labels }
}

spec fn Options.has_valid_window(self, notation: Notation, now: Moment) -> Bool {
  (@horizon is some(length) and window.read_horizon(length) is not none)
    and (@observed_until is some(until)
      and times.span_of(whitespace.trim(until), notation) is some(observed)
      and observed.last <= now.micros() * 1000)
    and (@default_label is some(label) and is_valid_label(label))
    and every typed in @final_labels { is_valid_label(typed) }
}

spec fn Options.is_window(self, found: Window?, notation: Notation) -> Bool {
  given = found else return not @wants_window()
  (@horizon is some(length) and window.read_horizon(length) == given.horizon)
    and (@observed_until is some(until)
      and times.cutoff_of(whitespace.trim(until), notation) == given.observed_until)
    and (@default_label is some(label) and is_typed_as(given.default_label, label))
    and are_final_labels(given.final_labels, @final_labels)
}

fn Options.wants_window(self) -> Bool {
  @horizon is not none
    or @observed_until is not none
    or @default_label is not none
    or not @final_labels.is_empty()
}

fn Options.missing_for_window(self) -> List<Text> {
  var names = List<Text>()
  if @horizon is none { names.push("--horizon") }
  if @observed_until is none { names.push("--observed-until") }
  if @default_label is none { names.push("--default-label") }
  names
}

// An argument arrives with some bytes escaped, and a label has to be just what was typed.
fn read_label(option: Str, argument: Str) -> Text {
  claim succeeds == is_valid_label(argument)
  claim if succeeds { is_typed_as(result, argument) }

  label = system.raw_name_bytes(argument).into_text() else fail BadOption.label_not_utf8(option)
  if label.is_blank() { fail BadOption.blank_label(option) }
  label
}

spec fn is_valid_label(argument: Str) -> Bool {
  any label: Text { is_typed_as(label, argument) and not label.is_blank() }
}

spec fn is_typed_as(label: Str, argument: Str) -> Bool { label == system.raw_name_bytes(argument) }

fn read_final_labels(arguments: [Text]) -> Set<Text> {
  claim succeeds == every typed in arguments { is_valid_label(typed) }
  claim if succeeds { are_final_labels(result, arguments) }

  var labels = Set<Text>()
  for typed in arguments {
    labels.add(whitespace.trim(read_label("--final-label", typed)))
  }

  labels
}

// True if each argument gives a label, without the whitespace around it, and there are no others.
pub spec fn are_final_labels(labels: Set<Text>, arguments: [Text]) -> Bool {
  (every typed in arguments {
    any label in labels { is_trimmed_from(label, typed) }
  })
    and every label in labels {
      any typed in arguments { is_trimmed_from(label, typed) }
    }
}

spec fn is_trimmed_from(label: Str, argument: Str) -> Bool {
  label == inputs.trimmed(system.raw_name_bytes(argument))
}
