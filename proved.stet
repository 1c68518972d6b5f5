// Laws that involve both directions. This file has no "pub module" line, so the package's users
// can't import it.
import ./avoid { Code }

// Data comes back exactly, with its length.
pub fn decoding_undoes_encoding(code: Code, data: [u8]) -> Bool {
  claim succeeds and result

  code.decode(code.encode(data)) == data
}
