// Marks, by which a tablet learns whether the server still has the history that it pulled.
part of journal

import codec
import sha256

// ## Digests

// A version's digest covers its entry and the digest before it, and so the whole history up to it.
type Digest = [u8; 32]

const empty_digest: Digest = [0; 32]

fn chain(previous: Digest, entry: Entry) -> Digest {
  sha256.sha256(concat([previous, json.encode(entry)]))
}

fn Journal.digest(self, version: Version) -> Digest? {
  if version == 0 { empty_digest } else { @digests.get(version) }
}

// Whether each digest is the one for its version's entry and the digest before it.
pub spec fn Journal.is_chained(self) -> Bool {
  opaque

  every version: Version {
    if version > 0 and @digest(version) is some(digest) {
      @digest(version - 1) is some(previous)
        and @entry(version) is some(entry)
        and digest == chain(previous, entry)
    }
  }
}

// Gives the next entry its digest, which follows from the last one's.
fn Journal.extend_chain(edit self) {
  claim @has_entries_of(old self) and identical(@places, old @places)
  claim if (old self).is_chained() { @is_chained() }

  last = @digests.size()
  previous = @digest(last) else panic("digests are added in order")
  entry = @get(last + 1) else panic("an entry is missing its digest")
  @digests.insert(last + 1, chain(previous, entry))
}

// ## Marks

pub spec fn Journal.is_mark_of(self, mark: Str, version: Version) -> Bool {
  @digest(version) is some(digest) and mark == spell_mark(version, digest)
}

fn spell_mark(version: Version, digest: Digest) -> Text { "{version}-{codec.hex(digest)}" }

// A text that stands for the whole history up to a version.
pub fn Journal.mark(self, version: Version) -> Text {
  claim @is_mark_of(result, version) and result.size <= 128

  digest = @digest(version) else panic("each version has a digest before any device connects")
  spell_mark(version, digest)
}

// Whether this journal has the history that a mark stands for, as it was.
pub fn Journal.includes(self, mark: Str) -> Bool {
  claim result == any version: Version { version <= @version() and @is_mark_of(mark, version) }

  mark.cut('-').0.to_int() is some(version)
    and 0 <= version <= @version()
    and @mark(version) == mark
}

// ## What a digest says of a history

// Whether two journals have the same history up to a version.
spec fn agree_through(first: Journal, second: Journal, through: Int) -> Bool {
  every version: Version {
    if 1 <= version <= through { identical(first.entry(version), second.entry(version)) }
  }
}

// Whether two journals have the same digest for a version, though its entry or the digest before it
// differs. This counts any cause, from a collision in SHA-256 to a `chain` that ignores its input.
spec fn collide_at(first: Journal, second: Journal, version: Version) -> Bool {
  version > 0
    and first.digest(version) is not none
    and first.digest(version) == second.digest(version)
    and not (first.digest(version - 1) == second.digest(version - 1)
      and identical(first.entry(version), second.entry(version)))
}

// Any journal that has a history gives it the same digest, whatever came after it.
pub proof fn same_history_same_digest(first: Journal, second: Journal, through: Version) {
  require first.is_chained(), second.is_chained()
  require first.digest(through) is not none, second.digest(through) is not none
  require agree_through(first, second, through)

  claim first.digest(through) == second.digest(through)

  if through > 0 { same_history_same_digest(first, second, through - 1) }
}

// If different histories share a digest, then at some version `chain` gave one digest for different
// inputs. That would hold of any `chain`, so it doesn't show that marks tell histories apart. Only
// tests do.
pub proof fn shared_digest_agrees_or_collides(first: Journal, second: Journal, through: Version) {
  require first.is_chained(), second.is_chained()
  require first.digest(through) is not none, first.digest(through) == second.digest(through)

  claim agree_through(first, second, through)
    or any version: Version { collide_at(first, second, version) }

  if through > 0 and not collide_at(first, second, through) {
    shared_digest_agrees_or_collides(first, second, through - 1)
  }
}
