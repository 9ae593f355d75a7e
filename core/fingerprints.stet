// Fingerprints, which tell one version of a document from another.

import codec
import sha256
import ./value { Value }

// 64 lowercase hex digits.
pub type Fingerprint = Text where it.size == 64 and it.bytes.all(c => c is '0'..='9' | 'a'..='f')

// Returns the SHA-256 of the document's JSON. Other languages reproduce that text from README.md,
// so a change to how a value is written would make their versions unknown.
pub fn fingerprint(document: Value) -> Fingerprint { codec.hex(sha256.sha256(document.json())) }
