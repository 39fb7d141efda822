// The facings that volunteers have asked for, for one product on one shelf.
import json { Json }
import server/store
import ./catalog { Facings }

// Control characters take six bytes each in JSON, which could make a reply too large to send.
pub type Note = Text
  where it.size <= 400 and it.bytes.all(byte => byte >= ' ' or byte is '\n' | '\r' | '\t'),
    "must be plain text of at most 400 bytes"

// Who did something, and the version of the shelf that it first appeared in.
pub data Stamp { by: Text, version: Int }
pub Stamp is Json

// Whoever is making an edit. `base_version` is the last version that they saw, which may be long
// out of date, and `version` is the one that their edit makes.
pub data Editor { name: Text, base_version: Int, version: Int }

pub fn Editor.stamp(self) -> Stamp { Stamp { by: @name, version: @version } }

// It isn't enough that they did it themselves, since they may have done so later on another device.
pub fn Editor.has_seen(self, stamp: Stamp) -> Bool { stamp.version <= @base_version }

// `base_version` is that of its edit, and is none if it was stored before those were kept.
pub data Request { facings: Facings, note: Note, asked: Stamp, base_version: Int? = none }
pub Request is Json { skip base_version }
pub Request is store.Row

// Whether this person, working from that version, could have had the request in mind. Their own
// may have been made from a later version, on another device.
pub spec fn is_replaceable(request: Request, name: Str, base_version: Int) -> Bool {
  request.asked.version <= base_version
    or (request.asked.by == name
      and not (request.base_version is some(made_from) and made_from > base_version))
}

fn Editor.may_replace(self, request: Request) -> Bool {
  if @has_seen(request.asked) { return true }
  is_from_later = request.base_version is some(made_from) and made_from > @base_version
  request.asked.by == @name and not is_from_later
}

fn Editor.request(self, facings: Facings, note: Note) -> Request {
  Request { facings, note, asked: @stamp(), base_version: @base_version }
}

// Several requests stand at once if each was made without seeing the others. `facings` is the
// largest, so it doesn't matter whose edit reached the server first.
pub type Requests { pub readonly standing: List<Request>, pub readonly facings: Facings }
  claim every request in @standing { request.facings <= @facings }
  claim any request in @standing { request.facings == @facings }

pub Requests is store.Row

pub fn Requests.new(editor: Editor, facings: Facings, note: Note) -> Requests {
  claim result.standing == [editor.request(facings, note)]

  Requests { standing: [editor.request(facings, note)], facings }
}

// Returns the requests that stand once the editor has asked for this many facings.
pub fn Requests.after_asking(self, editor: Editor, facings: Facings, note: Note) -> Requests {
  claim result.standing.has(editor.request(facings, note))

  // Nobody replaces a request that they haven't seen or that they made from a later version, or
  // gets it fewer facings. The others all go.
  claim every request in @standing {
    if not is_replaceable(request, editor.name, editor.base_version) {
      result.standing.has(request) and result.facings >= request.facings
    }
  }

  claim every request in result.standing {
    request == editor.request(facings, note)
      or not is_replaceable(request, editor.name, editor.base_version)
  }

  // Someone who is up to date gets just what they ask for, even if it's less.
  claim if @standing.all(request => request.asked.version <= editor.base_version) {
    result.facings == facings
  }

  var standing = @standing.filter(request => not editor.may_replace(request))
  standing.push(editor.request(facings, note))
  largest = standing.max_by(request => request.facings)?.facings else panic("one was just added")
  Requests { standing, facings: largest }
}

// Each request has kept its facings, note and author, and is stamped with this version.
pub spec fn is_restamped(before: Requests, after: Requests, version: Int) -> Bool {
  opaque
  after.standing.size == before.standing.size and every at, was in before.standing {
    now = after.standing[at]
    now.facings == was.facings
      and now.note == was.note
      and now.asked.by == was.asked.by
      and now.asked.version == version
  }
}

// The same requests, as they arrive on another shelf in this version of it. Each counts as made
// from that version too, so that not even its author replaces it from an earlier one.
pub fn Requests.restamped(self, version: Int) -> Requests {
  claim is_restamped(self, result, version)
  claim every editor: Editor {
    every request in result.standing {
      is_replaceable(request, editor.name, editor.base_version) == (editor.base_version >= version)
    }
  }

  standing = @standing.map(request => Request {
    ..request,
    asked: Stamp { ..request.asked, version },
    base_version: version,
  })

  Requests { standing, facings: @facings }
}
