#!/bin/sh
# Adds the package to a new program, as README.md says to, and proves and runs it there. A proof
# that passes in this folder can still reach the prover's limit in a program that imports it.
set -eu

package=$PWD
scratch=$(mktemp -d)
trap 'rm -rf "$scratch"' EXIT

stet new "$scratch/user" tool empty
cd "$scratch/user"
stet add "$package" local/avoid

cat > src/main.stet <<'END'
import local/avoid { Code, Collector, PacketSettings, Receiver, Sender }

fn round_trip(code: Code, data: [u8]) -> List<u8> {
  claim succeeds and result == data
  claim never panics

  code.decode(code.encode(data))
}

fn main() {
  code = Code("ACGT", ["AAAA", "CCCC", "GGGG", "TTTT"], 32)
  var sender = Sender(code), receiver = Receiver(code, max_message_size: 12)
  receiver.push(sender.encode(round_trip(code, "Hello, world")))

  settings = PacketSettings(code, 6, group_size: 10, spares: 2, prefix: "ACAC", suffix: "AGAT")
  var collector = Collector(settings, max_size: 12)
  for message in receiver.finish() { _ = collector.add(settings.split(message)[2]) }
  if collector.data() is some(data) { Console.print(data.utf8_lossy()) }
}
END

stet prove "$@"
test "$(stet run)" = "Hello, world"
