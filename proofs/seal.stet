// Why a packet's contents come back out of its bytes.
part of seal

proof fn body_comes_back(contents: Contents, key: u64, odd_bits: Int) {
  require 0 <= odd_bits < 8

  spec bytes = closed(contents, key, odd_bits)
  spec check = u32.wrap(xxh.xxh64_spec(body_of(contents), key))

  claim bytes[..4].le32(0) == check
  claim masked(bytes[4..bytes.size - 1], check) == body_of(contents)

  prove bytes[4..bytes.size - 1] == masked(body_of(contents), check)
}
