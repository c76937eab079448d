// Values for the tests to share.

import ./terms { BackendId, Lane, Lookup, Scope }

pub fn bytes_of(text: Str) -> List<u8> { copy text.bytes }

pub fn customer(name: Str) -> Scope { :customer(bytes_of(name)) }

pub fn lane_of(take scope: Scope) -> Lane { Lane { backend: BackendId(0), scope } }

pub fn lookup_of(key: Str, take scope: Scope = :everyone) -> Lookup {
  Lookup { asker: scope, lane: lane_of(scope), key: bytes_of(key), made_after: 0 }
}

// Writes keys as one text, with spaces between them.
pub fn spelled(keys: [List<u8>]) -> Text { keys.map(key => key.utf8_lossy()).join(" ") }
