// A store's settings.json.
part of log_files

const settings_name = "settings.json"

pub type FileBytes = Int where it >= 1

// A log file takes no more entries once it has `file_bytes` bytes. The checkpoint is kept here
// because a file of its own could be lost, and the store would pass for one that never had it.
data Settings { file_bytes: FileBytes, checkpoint: Checkpoint = Checkpoint {} }
Settings is Json { is_saved = true }

fn read_settings(folder: Path) -> Settings {
  saved = io.read("{folder}/{settings_name}") catch io.Error { reason: :missing, .. } {
    fail Problem.not_a_store
  }

  json.decode_saved<Settings>(saved) catch _ { fail Problem.not_a_store }
}

fn save_settings(folder: Path, settings: Settings) {
  claim if succeeds { io.save(durable: true) returned _ }

  io.save("{folder}/{settings_name}", json.encode(settings))
}
