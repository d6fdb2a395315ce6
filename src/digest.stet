// Outputs are compared by their SHA-256, so that a large one needn't be held in memory.
import codec
import io
import sha256

// In hex, as sha256sum prints it.
pub type Digest = Text where it.size == 64, it.bytes.all(c => c is '0'..='9' | 'a'..='f')

pub fn of(contents: [u8]) -> Digest { codec.hex(sha256.sha256(contents)) }

// `between_chunks` can fail, to give up on a long file.
pub fn of_file<E>(file: io.File, between_chunks: fn() fails E) -> Digest {
  var hash = sha256.Sha256(), has_begun = false
  file.read_with(chunk => {
    if has_begun { between_chunks() }
    has_begun = true
    hash.add(chunk)
  })

  codec.hex(hash.digest())
}

// Enough of a digest for a person to tell it from the others in a run.
pub fn short(digest: Digest) -> Text { digest.first_bytes(12) }

expect short(of("abc")) == "ba7816bf8f01"
