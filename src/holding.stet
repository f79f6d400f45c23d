// The record that a title had a file at one path, and when. Holdings are never removed.
import server/store
import ./paths { FilePath }

// `file` is the SHA-256 of the contents, in hex. `size` is kept here because a file is still billed
// for after its contents are deleted.
pub data Holding {
  title: Text,
  path: FilePath,
  file: Text,
  size: Size,
  since: Moment,
  added_by: Text,
}

pub data HoldingIndexes {
  file: store.Index<Text>,
  held_path: store.Index<(Text, Text)>,  // by title and path
}

pub HoldingIndexes is store.Indexes<Text, Holding> {
  fn add_keys(edit self, _id: Text, holding: Holding) {
    @file.add(holding.file)
    @held_path.add_unique((holding.title, holding.path))
  }
}
