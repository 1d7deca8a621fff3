// Each way that a run can fail, and its message. Each of the three types has its own exit code.
import cli
import io
import ./inputs
import ./mixing { Mix, Place }

pub type BadInput =
  | unreadable(io.Error)
  | refused(cli.File, inputs.Problem)
  | mixed(Mix, features: cli.File, outcomes: cli.File)

pub fn BadInput.message(self) -> Text {
  match self {
    :unreadable(error) => error.unquoted()
    :refused(file, problem) => "{file.text()}: {problem}"
    :mixed(mix, features, outcomes) => "{describe(mix.date, features, outcomes)} has a date and "
      + "{describe(mix.timestamp, features, outcomes)} has a timestamp, "
      + "so give the dates' time zone with --date-zone"
  }
}

fn describe(place: Place, features: cli.File, outcomes: cli.File) -> Text {
  match place {
    :features(line) => "{features.text()}: line {line}"
    :outcomes(line) => "{outcomes.text()}: line {line}"
    :observed_until => "--observed-until"
  }
}

pub type BadOption =
  | unknown_zone(Text)
  | incomplete_window(missing: List<Text>)
  | bad_horizon(Text)
  | bad_observed_until(Text)
  | observed_in_future(Text)
  | label_not_utf8(option: Text)
  | blank_label(option: Text)

pub fn BadOption.message(self) -> Text {
  match self {
    :unknown_zone(name) =>
      "--date-zone has to be an IANA name such as America/New_York, not \"{name}\""
    :incomplete_window(missing) => "a window also needs {missing.join(" and ")}"
    :bad_horizon(length) =>
      "--horizon has to be a whole number from 1 to 99999 and then d or h, not \"{length}\""
    :bad_observed_until(until) =>
      "--observed-until has to be a time like 2026-03-01 or 2026-03-01T09:30:00Z, not \"{until}\""
    :observed_in_future(until) =>
      "--observed-until {until} ends in the future, so the outcomes can't be complete yet"
    :label_not_utf8(option) => "{option} isn't UTF-8"
    :blank_label(option) => "{option} can't be blank"
  }
}

pub type NotSaved = exists(folder: cli.File) | failed(folder: cli.File, reason: Text)

pub fn NotSaved.message(self) -> Text {
  match self {
    :exists(folder) => "{folder.text()} already exists, so give --out a new or empty folder"
    :failed(folder, reason) => "couldn't save {folder.text()}: {reason}"
  }
}
