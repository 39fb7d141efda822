// The facings that volunteers have asked for, for one product on one shelf.
import json { Json }
import server/store
import ./catalog { Facings }

// Control characters take six bytes each in JSON, which could make a reply too large to send.
pub type Note = Text
  where it.size <= 400 and it.bytes.all(byte => byte >= ' ' or byte is '\n' | '\r' | '\t'),
    "must be plain text of at most 400 bytes"

// Who did something, and the version of the shelf that it first appeared in.
pub data Stamp { by: Text, version: Int }
pub Stamp is Json

// Whoever is making an edit. `base_version` is the last version that they saw, which may be long
// out of date, and `version` is the one that their edit makes.
pub data Editor { name: Text, base_version: Int, version: Int }

pub fn Editor.stamp(self) -> Stamp { Stamp { by: @name, version: @version } }

pub fn Editor.has_seen(self, stamp: Stamp) -> Bool {
  stamp.by == @name or stamp.version <= @base_version
}

pub data Request { facings: Facings, note: Note, asked: Stamp }
pub Request is Json

// Several requests stand at once if their authors didn't see each other's. `facings` is the
// largest, so it doesn't matter whose edit reached the server first.
pub type Requests { pub readonly standing: List<Request>, pub readonly facings: Facings }
  claim every request in @standing { request.facings <= @facings }
  claim any request in @standing { request.facings == @facings }

pub Requests is store.Row

pub fn Requests.new(editor: Editor, facings: Facings, note: Note) -> Requests {
  claim result.standing == [Request { facings, note, asked: editor.stamp() }]

  Requests { standing: [Request { facings, note, asked: editor.stamp() }], facings }
}

// Returns the requests that stand once the editor has asked for this many facings.
pub fn Requests.after_asking(self, editor: Editor, facings: Facings, note: Note) -> Requests {
  claim result.standing.has(Request { facings, note, asked: editor.stamp() })

  // Nobody replaces a request that they haven't seen, or gets it fewer facings.
  claim every request in @standing {
    if request.asked.by != editor.name and request.asked.version > editor.base_version {
      result.standing.has(request) and result.facings >= request.facings
    }
  }

  // Someone who is up to date gets just what they ask for, even if it's less.
  claim if @standing.all(request => request.asked.version <= editor.base_version) {
    result.facings == facings
  }

  var standing = @standing.filter(request => not editor.has_seen(request.asked))
  standing.push(Request { facings, note, asked: editor.stamp() })
  largest = standing.max_by(request => request.facings)?.facings else panic("one was just added")
  Requests { standing, facings: largest }
}
