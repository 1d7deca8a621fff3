// What a run was asked to do, once its options have been checked.
import ./inputs { Layout }
import ./window { Window }

pub data Config { layout: Layout, seed: u64, window: Window? = none }

// The labels that end an entity's story. Without a window, none does.
pub fn Config.final_labels(self) -> Set<Text> {
  if @window is some(given) { given.final_labels } else { Set() }
}
