// The file that was opened, and what the program last knew to be in it.
import file_changes { Snapshot }
import io
import ./inspection { Inspection }
import ./sheet

pub type ListFile {
  pub readonly path: Path,
  // Each save starts from this, so that a finding that's set back is spelled as it was at first.
  opened: Frozen<Text>,
  // As it was last read or saved.
  latest: Frozen<Text>,
}

pub fn ListFile.new(take path: Path, take text: Text) -> ListFile {
  opened = Frozen.of(text)
  ListFile { path, opened, latest: opened }
}

// Fails with `changed` if the file isn't as it was last read or saved.
pub fn ListFile.save(edit self, inspection: Inspection) {
  text = sheet.with_findings(@opened.value, inspection)
  replace_text(@path, @latest.value, text) catch e {
    // A disk can fail after the new file has taken the old one's place. If it didn't get that far,
    // this does nothing.
    if e.reason is not :changed {
      replace_text(@path, text, @latest.value) catch _ {}
    }

    fail e
  }

  @latest = Frozen.of(text)
}

fn replace_text(path: Path, expected: Str, text: Str) {
  Snapshot { bytes: copy expected.bytes }.replace_if_unchanged(path, text)
}
