// label-escrow FEATURES OUTCOMES --seed N --out FOLDER
import cli
import file_trees
import io
import system
import ./inputs { Layout }
import ./join { Dataset }
import ./outputs

// Labels feature rows with the outcomes that came after them, and splits them by entity into a
// training set and a test set.
data Options {
  features: cli.File,              // CSV with an entity and a cutoff in each row
  outcomes: cli.File,              // CSV with an entity, a time and a label in each row
  seed: u64,                       // the same seed gives the same split
  out: cli.File,                   // a new folder for train.csv, test.csv and withheld.csv
  entity_column: Text = "entity",  // the column of ids, in both files
  cutoff_column: Text = "cutoff",  // the column of cutoffs, in FEATURES
  time_column: Text = "time",      // the column of times, in OUTCOMES
  label_column: Text = "label",    // the column of labels, in OUTCOMES and the output
  assume_utc: Bool,                // read times that have no offset as UTC
}

Options is cli.Cli {
  features as "FEATURES", outcomes as "OUTCOMES", seed as "--seed N", out as "--out FOLDER"
}

fn Options.layout(self) -> Layout {
  Layout {
    entity: @entity_column,
    cutoff: @cutoff_column,
    time: @time_column,
    label: @label_column,
    assume_utc: @assume_utc,
  }
}

type Failure = bad_input(Text) | not_saved(Text)

fn read_input(file: cli.File) -> Text {
  io.read_text(file.path()) catch e { fail Failure.bad_input(e.unquoted()) }
}

fn invalid(file: cli.File, problem: inputs.Problem) -> Failure {
  :bad_input("{file.text()}: {problem}")
}

// The folder appears whole or not at all, and never replaces anything. Saving the files one by one
// could leave a training set beside another seed's test set.
fn save(folder: cli.File, header: [Text], dataset: Dataset) {
  tree_options = system.TreeOptions {
    max_total_bytes: Size.largest(),
    mode: 0o666,
    allow_empty_target: true,
  }

  file_trees.save_tree_with(folder.path(), tree_options, tree => {
    tree.add_file("train.csv", add => outputs.write_examples(header, dataset.train, add))
    tree.add_file("test.csv", add => outputs.write_examples(header, dataset.test, add))
    tree.add_file("withheld.csv", add => outputs.write_withheld(dataset.withheld, add))
  }) catch e {
    if e.code == "exists" {
      fail Failure.not_saved("{folder.text()} already exists, so give --out a new or empty folder")
    }

    fail Failure.not_saved("couldn't save {folder.text()}: {e}")
  }
}

fn run(options: Options) {
  layout = options.layout()
  features = inputs.read_features(
    read_input(options.features),
    layout,
  ) catch inputs.Problem(problem) {
    fail invalid(options.features, problem)
  }

  held = inputs.read_outcomes(read_input(options.outcomes), layout) catch inputs.Problem(problem) {
    fail invalid(options.outcomes, problem)
  }

  dataset = join.join(features.rows, held, options.seed)
  save(options.out, features.header + [layout.label], dataset)
  Console.print(outputs.summary(features.rows.size, dataset))
}

fn report_error(exit_code: u8, message: Str) -> u8 {
  io.report(exit_code, "label-escrow: {system.unquoted_line(message)}")
}

fn main() -> u8 {
  options = cli.read<Options>("label-escrow") catch e { return cli.report(e) }
  run(options) catch failure {
    return match failure {
      :bad_input(message) => report_error(1, message)
      :not_saved(message) => report_error(3, message)
    }
  }

  0
}
