import json
import ./drawn { Edit, Script, sample_after }
import ./replay { replay }

test "a workspace that's saved and read back gives the same record" (
  edits: List<Edit>,
  script: Script,
) {
  saved = Workspace { outline: sample_after(edits), situations: [script.situation()] }
  loaded = json.decode<Workspace>(json.encode(saved))
  expect replay(loaded.outline.root(), loaded.situations[0])
    == replay(saved.outline.root(), saved.situations[0])
}
