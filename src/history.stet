// Keeps the commands that were typed at a terminal, so that a later session can recall them.
import file_details
import io
import settings
import extra/prompt

const recalled_commands = 10_000

// None if the user has no home folder, and history then lasts for one session.
fn folder() -> Path? {
  settings.path("XDG_STATE_HOME/recall") else settings.path("HOME/.local/state/recall")
}

pub fn load() -> List<Text> {
  home = folder() else return []
  saved = io.read("{home}/history") catch io.Error { reason: :missing, .. } { return [] }
  prompt.parse_history(saved, recalled_commands)
}

// Only the user may read the file, since it shows what the desk is selling.
pub fn add(command: Str) {
  home = folder() else return
  io.make_private_folders(home)
  file_details.append("{home}/history", prompt.encode_history_entry(command), 0o600)
}
