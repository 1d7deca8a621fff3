// Saves a dataset as a folder of three files.
import cli
import file_trees { TreeWriter }
import system
import ./failures { NotSaved }
import ./join { Dataset }
import ./outputs

// The folder appears whole or not at all, and never replaces anything. Saving the files one by one
// could leave a training set beside another seed's test set.
pub fn save(folder: cli.File, header: [Text], dataset: Dataset) {
  claim before file_trees.save_tree_with(path) { identical(path, folder.path()) }
  claim if succeeds { file_trees.save_tree_with returned _ }
  claim if fails { file_trees.save_tree_with failed }
  claim before file_trees.save_tree_with(_, options) { not options.replace_target }

  // Only the disk limits how much is saved.
  claim before file_trees.save_tree_with(_, options) {
    options.max_total_bytes == system.no_limit and options.max_file_bytes == system.no_limit
  }

  // The folder gets these three files, and each is filled with its own part of the dataset.
  claim before TreeWriter.add_file(_, name) {
    files_added() < 3 and name == ["train.csv", "test.csv", "withheld.csv"][files_added()]
  }

  claim before outputs.write_examples(first_row, examples, _) {
    first_row == header and match files_added() {
      0 => examples == dataset.train
      1 => examples == dataset.test
      else => false
    }
  }

  claim before outputs.write_withheld(entries, _) {
    files_added() == 2 and entries == dataset.withheld
  }

  // Each part is written once, and whole.
  claim before TreeWriter.add_file(_) { parts_written() == files_added() }
  claim if succeeds { files_added() == 3 and parts_written() == 3 }
  claim if succeeds {
    outputs.write_examples never failed and outputs.write_withheld never failed
  }

  tree_options = system.TreeOptions {
    max_total_bytes: Size.largest(),
    mode: 0o666,
    allow_empty_target: true,
  }

  file_trees.save_tree_with(folder.path(), tree_options, tree => {
    tree.add_file("train.csv", add => outputs.write_examples(header, dataset.train, add))
    tree.add_file("test.csv", add => outputs.write_examples(header, dataset.test, add))
    tree.add_file("withheld.csv", add => outputs.write_withheld(dataset.withheld, add))
  }) catch e {
    if e.code == "exists" { fail NotSaved.exists(folder) }
    fail NotSaved.failed(folder, "{e}")
  }
}

// The rest defines the terms that the claims use.

// This doesn't count the file that's being filled.
spec fn files_added() -> Int { TreeWriter.add_file.calls.size }

spec fn parts_written() -> Int {
  outputs.write_examples.calls.size + outputs.write_withheld.calls.size
}
