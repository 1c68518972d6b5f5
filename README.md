# avoid

Encodes any data as a stream of symbols that never contains a sequence that you forbid, such as a command prefix or one symbol four times in a row.

You give it an alphabet, the forbidden sequences and a block length. It builds a state machine of safe continuations, removes the dead ends, and counts the paths through what's left. Each piece of your data is then the number of a path.

## Using it
Add this folder to your project with `stet add path/to/avoid local/avoid`.

```stet
import local/avoid { Code }

fn main() {
  code = Code("ACGT", ["AAAA", "CCCC", "GGGG", "TTTT"], 32)
  Console.print("{code.report()}")

  strand = code.encode("Hello, world")
  Console.print(strand.utf8_lossy())
  Console.print(code.decode(strand).utf8_lossy())
}
```
```text
symbols per block: 32
bits per block: 63 (1.969 per symbol)
states: 13
fewest blocks: 9672757400106120609, after "AAA"
AGTGATGGCAGAAGGGCCTGTGGCAAGCTTTAAACAAACAAACATTGGCAGGGCGCTACTAGAG
Hello, world
```

A symbol is a byte, so an alphabet has up to 256 of them.

| Call | What it does |
|-|-|
| `Code(alphabet, forbidden, block_length)` | Makes a code, or fails with `Refused`. |
| `code.report()` | Says how many bits each block carries, and which state keeps that from being more. |
| `code.encode(data)` | Returns one message, in whole blocks. |
| `code.decode(symbols)` | Returns the data, or fails with `Damaged`, which says where the problem is. |

**For several messages on one channel, use a Sender.** Two results of `code.encode` that are sent back to back can form a forbidden sequence where they meet. A Sender carries on from where its last message ended, and a Receiver finds the messages again, in symbols that arrive in pieces of any size.

```stet
import local/avoid { Code, Receiver, Sender }

fn main() {
  code = Code(List.filled_by(256, byte => u8(byte)), ["+++"], 8)
  var sender = Sender(code), receiver = Receiver(code)
  for text in ["+++ATH0", "still connected"] {
    receiver.push(sender.encode(text))
    while receiver.next() is some(message) { Console.print(message.utf8_lossy()) }
  }

  _ = receiver.finish()  // This fails if the symbols ended inside a message.
}
```
demo/main.stet has both examples. There's no checksum, so damage that turns one valid message into another isn't noticed.

## Capacity
A block carries the most whole bits that every reachable state has enough blocks for. If that's less than one bit, the constraints are refused:
- `only_dead_ends` means that every stream comes to a point where nothing may follow.
- `no_capacity(symbols)` means that only one block may follow those symbols. A longer block may help, or else forbidding those symbols too.

Longer blocks waste less, but the table of counts grows with the number of states times the square of the block length, and nothing limits it. The DNA code above takes 1.5 GB with blocks of 30,000. A Sender and a Receiver each own their Code, so passing one that you go on using copies that table. These rough times are from test/large.stet, on one core:

| Constraints | Block length | Making the code | Encoding | Decoding |
|-|-:|-:|-:|-:|
| Bytes without `+++` | 8 | under 1 ms | 40 MB/s | 75 MB/s |
| DNA without runs of four | 32 | under 1 ms | 8 MB/s | 12 MB/s |
| DNA without runs of four | 4,000 | 35 ms | 0.5 MB/s | 0.7 MB/s |
| Letters without 5,000 words | 16 | 130 ms | 2 MB/s | 3 MB/s |

## The format
A message is the data's length in bytes, as a shortest LEB128 varint, and then the data. Its bits, lowest first, are cut into numbers of as many bits as a block carries, and the last is filled up with zeros. The number n is written as block n, counting from 0 in dictionary order by byte value, of the blocks that may follow all the symbols before it.

## What's proved
These hold for every code that's made and all data, short of running out of memory.
- The result of `encode` has no forbidden sequence, even across blocks, and has only symbols of the alphabet. The same is true of all that one Sender returns, joined together.
- `decode` gives back exactly the data that `encode` was given, with its length.
- No dead end is left, and every state has a block for each number that a block carries, which is at least one bit's worth. So encoding never gets stuck or panics.
- `decode` ends without a panic on any input.

## What's only tested
- That no safe block is left out, so that the capacity is as high as described, and that constraints are refused only when they should be. Tests compare these, the report and the format with a slow model that lists every block.
- That making a code doesn't panic.
- That `decode` refuses all that `encode` couldn't have written.
- That a Receiver gives back a Sender's messages, however their symbols are split.
