// Stored messages have to decode in every later version, so never change what these tests expect.
// The symbols were worked out by a separate program, from the format in README.md.
import avoid { Code, Receiver, Sender }
import codec
import sha256
import ../test/fixtures { dna, every_byte, pattern }

fn expect_message(code: Code, data: [u8], symbols: [u8]) {
  expect code.encode(data) == symbols
  expect code.decode(symbols) == data
}

test "the README's message, whose blocks carry 63 bits" {
  expect_message(
    dna(32),
    "Hello, world",
    "AGTGATGGCAGAAGGGCCTGTGGCAAGCTTTAAACAAACAAACATTGGCAGGGCGCTACTAGAG",
  )
}

test "a message whose blocks carry more than two limbs" {
  expect dna(70).bits_per_block == 138
  expect_message(dna(70), "Stored today, read back later.", concat([
    "ATAGTTTCTCGCGTGACTTCCCGAGCGGTCATCGTGCAGAGCCAAAGCAGACAAGGCACTCTGGCCAAGG",
    "AAACAAACAAACAAAGCCTTCAATGTCAAATCCGCCTCCACTGCTGTGAACACGCTACAAGAGTATATGA",
  ]))
}

test "a message whose size takes two bytes, in an alphabet with gaps and a dead end" {
  alphabet = "z_a~90AZ!"
  code = Code(alphabet, alphabet.bytes.map(symbol => concat(["~", [symbol]])) + ["zz", "0A0"], 25)
  expect code.bits_per_block == 74
  expect_message(
    code,
    pattern(130),
    concat([
      "0z9Aa_A!AAA0zZA0Z!9!_9!9aA!9!zAa!0zZa0_Z!a9Z9!aZA!Z_!0_zAA0AzA0ZZ0__0A!zAAz",
      "A0z0Za0_zaaza!aZ!z999z9_A_0Z!zZa9AaZ!Za99AazaaAZ9zZ!_Za_AzaZA!00zZAaAz!09_Z",
      "09Z!AZ_!!Aaa9!9AZA0z0z00A!AAz!!!_a9!AA_aZ___9a!zA9_A9_a!A!a9A!_z0Zz9!Z_Z0zA",
      "9ZZ0Z_Az!_Zz_AA!9zZ0!!a_Z090!zaaA___aAzAAz00!z!!Z99aZza0Z0z99!!Zzaa0_AZA0Az",
      "_Z0AZ900ZaaA9_AZa00!9Za_aZ_!a!aZ_AAzZ09A0a_z!A9990!!!!!!!!!!!!!!!!!!Az!0aAz",
    ]),
  )
}

test "a Sender's messages, in an alphabet of all bytes" {
  code = Code(every_byte(), ["+++", [0, 0]], 12)
  expect code.bits_per_block == 95
  stored: List<(List<u8>, Text)> = [
    ("+++ATH0", "00010001304a76af1ef0f5af"),
    ("", "000100010001000100010001"),
    (List.filled(12, u8(0)), "00010001000100010001000d000100010001000100010001"),
  ]

  var sender = Sender(code), receiver = Receiver(code)
  for (data, hex) in stored {
    expect codec.hex(sender.encode(data)) == hex
    receiver.push(codec.from_hex(hex) else panic("the symbols are in hex"))
    expect receiver.next() == some(data)
  }
}

test "long messages, on each side of where the size takes another byte" {
  digests: List<(Int, Size, Text)> = [
    (3, 127, "a12129f60c6e60761ed8698bac4cd01a3a451596c1d894f02d7758f4d8867c7e"),
    (3, 128, "90621cafb8f463b52f84d7c615161c8fe8eee009f3c809be09d541cc0282eb55"),
    (33, 16_383, "dae1b6776c60128149de4385e04a2e0fa7461e4b31c7a815335c3bf45c623dcc"),
    (33, 16_384, "faf7cb030ee6cc0d9dbcd8ef42743f1e18be6422d23b90c02daa4523f86891cb"),
    (500, 20_000, "070283fca3debab93af2748e90132af811b6dc2fd13a1c947e97d3109688c33d"),
  ]

  for (block_length, size, digest) in digests {
    code = dna(block_length)
    symbols = code.encode(pattern(size))
    expect codec.hex(sha256.sha256(symbols)) == digest
    expect code.decode(symbols) == pattern(size)
  }
}
