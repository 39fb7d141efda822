// As much of a product's past moves as it takes to tell whether an editor has missed one.
import ./requests { Editor }

// `by` made the latest move, in `version`. Their own moves never hold them back, so
// `others_version` is that of the latest one that anyone else made.
pub data LastMove { by: Text, version: Int, others_version: Int? = none }

// The record once this editor has made another move.
pub fn after_moving(last: LastMove?, editor: Editor) -> LastMove {
  require if last is some(was) { was.version <= editor.version }
  require if last?.others_version is some(version) { version <= editor.version }

  // No earlier move is forgotten, and everyone else misses this one until they've seen its version.
  claim every other: Editor {
    has_missed(other, result)
      == (has_missed(other, last)
        or (other.name != editor.name and other.base_version < editor.version))
  }

  others_version = latest_by_others(last, editor.name)
  LastMove { by: editor.name, version: editor.version, others_version }
}

// Whether someone else made any of the moves after the editor's `base_version`.
pub fn has_missed(editor: Editor, last: LastMove?) -> Bool {
  claim if last is none { not result }

  latest_by_others(last, editor.name) is some(version) and version > editor.base_version
}

fn latest_by_others(last: LastMove?, name: Str) -> Int? {
  if last?.by == name { last?.others_version } else { last?.version }
}
