// What's kept between runs, as a file in a folder that she names.
import io
import json { Json }
import ./drills { Drills }
import ./preferences { Preferences }

pub data Progress { preferences: Preferences = Preferences {}, drills: Drills = Drills.new() }
Progress is Json { is_saved = true }

// A damaged file is a failure, since starting afresh would overwrite it.
pub fn load(folder: Path) -> Progress {
  contents = io.read(file_in(folder)) catch io.Error { reason: :missing, .. } { return Progress {} }
  json.decode_saved<Progress>(contents)
}

pub fn Progress.save(self, folder: Path) { io.save(file_in(folder), json.encode(self)) }

fn file_in(folder: Path) -> Path { "{folder}/progress.json" }
