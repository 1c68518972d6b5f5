#!/bin/sh
# Adds the package to a new program, as README.md says to, and proves and runs it there. A proof
# that passes in this folder can still reach the prover's limit in a program that imports it.
set -eu

package=$PWD
scratch=$(mktemp -d)
trap 'rm -rf "$scratch"' EXIT

stet new "$scratch/user" tool empty
cd "$scratch/user"
stet add "$package" local/avoid

cat > src/main.stet <<'END'
import local/avoid { Code, Receiver, Sender }

fn round_trip(code: Code, data: [u8]) -> List<u8> {
  claim succeeds and result == data
  claim never panics

  code.decode(code.encode(data))
}

fn main() {
  code = Code("ACGT", ["AAAA", "CCCC", "GGGG", "TTTT"], 32)
  var sender = Sender(code), receiver = Receiver(code, max_message_size: 12)
  receiver.push(sender.encode(round_trip(code, "Hello, world")))
  for message in receiver.finish() { Console.print(message.utf8_lossy()) }
}
END

stet prove
stet prove deps
test "$(stet run)" = "Hello, world"
