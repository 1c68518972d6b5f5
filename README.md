# avoid

This package encodes any data as symbols that never contain a sequence that you forbid, such as a command prefix or one symbol four times in a row. It can write one message, a stream of messages, or packets that survive loss, damage and reordering.

You make a `Code` from an alphabet, the forbidden sequences and a block length. The package counts and numbers the blocks that are safe to write next, and writes your data as the blocks with its numbers. A symbol is a byte, so an alphabet has up to 256 of them.

There are three ways to use a Code:
- **Choose `encode` for one message that stands alone** and will arrive intact.
- **Choose a Sender for several messages on one channel** that delivers every symbol in order.
- **Choose packets where symbols get lost, damaged or reordered,** as DNA strands and datagrams do. Only packets have a checksum.

Add this folder to your project with `stet add path/to/avoid local/avoid`. To try an example below, put it in src/main.stet and run `stet run`. demo/main.stet has all three.

## Encoding one message
```stet
import local/avoid { Code }

fn main() {
  code = Code("ACGT", ["AAAA", "CCCC", "GGGG", "TTTT"], 32)
  Console.print("{code.report()}")

  strand = code.encode("Hello, world")
  Console.print(strand.utf8_lossy())
  Console.print(code.decode(strand).utf8_lossy())
}
```
```text
symbols per block: 32
bits per block: 63 (1.969 per symbol)
states: 13
fewest blocks: 9672757400106120609, after "AAA"
AGTGATGGCAGAAGGGCCTGTGGCAAGCTTTAAACAAACAAACATTGGCAGGGCGCTACTAGAG
Hello, world
```

The report says how many bits each block carries, and which symbols keep that from being more. `Code` fails with `Refused` if the constraints have a mistake or leave no room for data. `decode` fails with `Damaged`, which says where the problem is, if `encode` couldn't have written the symbols.

## Sending several messages
Two results of `encode` can form a forbidden sequence where they meet. A Sender prevents that by carrying on from where its last message ended. A Receiver finds the messages again, however the symbols are split up on the way.

```stet
import local/avoid { Code, Receiver, Sender }

fn main() {
  code = Code(List.filled_by(256, byte => u8(byte)), ["+++"], 8)
  var sender = Sender(code)

  // Without a size, a peer or a damaged length could make it wait for, and hold, data without end.
  var receiver = Receiver(code, max_message_size: 1_000)
  for text in ["+++ATH0", "still connected"] {
    receiver.push(sender.encode(text))
    while receiver.next() is some(message) { Console.print(message.utf8_lossy()) }
  }

  _ = receiver.finish()  // This fails if the symbols ended inside a message.
}
```
```text
+++ATH0
still connected
```

`max_message_size` is the most bytes of data that one message may have. If a message declares more, or is found to be damaged, `next` delivers the messages before it and then fails. From then on the Receiver keeps failing, and discards what you push.

## Splitting data into packets
Packets come in groups, and each group is followed by some spares. A group may lose as many packets as it has spares, whichever they are. A Collector takes the packets that survive, in any order. This example loses two strands and damages a third, which is one too many, and then finds one of them again.

```stet
import local/avoid { Code, Collector, PacketSettings }

fn main() {
  code = Code("ACGT", ["AAAA", "CCCC", "GGGG", "TTTT"], 32)
  settings = PacketSettings(
    code,
    blocks_per_packet: 6,
    group_size: 10,
    spares: 2,
    label: "poem 1",
    prefix: "ACACGACGCTCTTCCGATCT",
    suffix: "AGATCGGAAGAGCACACGTC",
  )

  Console.print("{settings.packet_length()} symbols per strand")
  var strands = settings.split("So long lives this. ".repeat(50))
  strands[3][100] = 'N'

  var collector = Collector(settings, max_size: 10_000)
  for strand in strands[2..] {
    _ = collector.add(strand) catch reason { Console.print("refused: {reason}") }
  }

  for range in collector.missing().ranges {
    Console.print("missing: {range.first} to {range.last}")
  }

  _ = collector.add(strands[0])
  if collector.data() is some(data) { Console.print("{data.size} bytes came back") }
}
```
```text
233 symbols per strand
refused: the packet is damaged, or has another label or other settings
missing: 0 to 1
missing: 3 to 3
1000 bytes came back
```

The label tells these packets from those of other data. Every packet begins with the prefix and ends with the suffix, such as these two primers, and a Collector takes it with them on. All three are optional, and take none of the room for data, which is 39 bytes in each of these packets.

| Call | What it does |
|-|-|
| `PacketSettings(…)` | Makes settings, or fails with `BadSettings`. A group and its spares can be up to 255 packets. |
| `settings.split(data)` | Returns the packets, which are numbered from 0, or fails with `TooManyPackets`. |
| `settings.packet_count(size)` | Says how many packets that many bytes take, or fails in the same way. |
| `settings.packet_length()` | Says how many symbols every packet has. Don't add it up yourself, since a suffix can need a few more before it. |
| `collector.add(packet)` | Returns the packet's `number` and whether it `is_new`, or fails as `wrong_length`, `damaged`, `too_large` or `conflict`. A refusal or a repeat changes nothing, so go on. |
| `collector.data()` | Returns the data, or none while some group lacks too many packets. It fails as `mixed` or `too_large`. You can ask after each packet, even after a failure. |
| `collector.missing()` | Returns the `ranges` of numbers that those groups lack. It sets `may_be_more` until it knows where the data ends. |

## Warnings
### Choosing constraints
- **A character such as `é` counts as its separate bytes,** which the output doesn't keep together.
- **One tight spot lowers the capacity of every block,** even if a stream could keep away from it. The report names the symbols that lead there, and forbidding those may raise the capacity.
- **Constraints are refused if a block can't carry one bit.** `only_dead_ends` means that every stream comes to a point where nothing may follow. `no_capacity(symbols)` means that only one block may follow those symbols, and a longer block or forbidding them may help.

### Using messages
- **A message has no checksum,** so one bad symbol often gives wrong data with no warning.
- **Don't mix the two ways.** Read the result of `encode` with `decode`, and a Sender's symbols with one Receiver, from the first. Any other pairing can return wrong data without failing.
- **Send all of one Sender's symbols, in order, and nothing else.** A forbidden sequence can form where a message was left out, next to a header of your own, or where a new Sender or an outdated copy takes over. So pass a Sender with `edit`.
- **Give a Receiver a largest message size.** Without one, a peer can use up your memory, and one damaged symbol can silence it.
- **After each `push`, call `next` until it returns none.** Unread symbols pile up whatever the largest size, and if `finish` fails, it loses the messages that were waiting.

### Using packets
- **Each packet travels alone, so don't join them.** A forbidden sequence can form where two meet, or next to a header that you paste on.
- **If you pasted symbols onto stored packets, go on cutting them off,** and collect those with no prefix and no suffix. Settings with a prefix or a suffix may make different packets.
- **A prefix or a suffix has to obey your constraints.** Otherwise settings fail as `bad_prefix` or `bad_suffix`. They fail as `no_bridge` if no one number of symbols leads safely to the suffix from wherever the blocks could end. That takes unusual constraints, such as kinds of symbol that have to take turns, where a prefix that settles whose turn it is may help.
- **The checks catch accidents, and not forgery.** Anyone can make packets that pass them, and a label is no secret key. A damaged packet passes its own check about once in 2^32, and wrong data then passes the check of the whole about as rarely.
- **Give a Collector a largest size.** It then refuses a packet whose number data of that size wouldn't reach, and `data` fails as `too_large` as soon as the length is known to be over it.
- **Give each lot of data its own label.** Otherwise a Collector also takes *strays*, which are packets of another lot, whenever their numbers are free. That can do two kinds of harm:
  - `data` fails as `mixed` if the packets fail the check of the whole, or if most of them lie past the data's end. It can't say which are the strays, and even a spare that isn't needed can cause it. More of your packets may mend it, so add those that `missing` lists, and then any others.
  - You can get the other lot's data with no warning, if there are enough strays to make it up and no more than half of the packets lie past its end. One stray is enough if its data fits in one packet. That lasts until your packets outnumber the strays, which they may never do if your data is short or `max_size` refuses them.

## Limits on time and memory
Running out of memory stops the program, and nothing limits the size of a code. If constraints come from outside, set your own limits on them.

### Codes and settings
- **Long blocks take much memory.** They waste less, but a code grows with its number of states times the square of the block length. The DNA code above takes 1.5 GB with blocks of 30,000.
- **So do many forbidden sequences, even with short blocks.** Over all 256 bytes, in blocks of 8, 20,000 random sequences of 16 bytes took 2.5 GB at the peak in one program, and 5.6 GB with a suffix.
- **A Sender, a Receiver, settings and a Collector each own their Code,** so passing one that you go on using copies it.
- **A suffix can take very long to fit.** Settings with a short one usually take about as long as their code. But they're slow if thousands of lengths have to be tried for the symbols before it, as when the constraints have many separate cycles, so put a time limit on constraints from outside.

### Messages
These rough times are from test/large.stet, on one core, once it's built by `stet build`.

| Constraints | Block length | Making the code | Encoding | Decoding |
|-|-:|-:|-:|-:|
| Bytes without `+++` | 8 | under 1 ms | 40 MB/s | 75 MB/s |
| DNA without runs of four | 32 | under 1 ms | 8 MB/s | 12 MB/s |
| DNA without runs of four | 4,000 | 35 ms | 0.5 MB/s | 0.7 MB/s |
| Letters without 5,000 words | 16 | 130 ms | 2 MB/s | 3 MB/s |

A Receiver that has found no damage panics if it's given more than 2^56 symbols in all.

### Packets
- Data may take up to 2^24 packets, with its spares, and a packet has under 2^48 symbols and bits.
- With the settings above, test/large_packets.stet splits about 6 MB/s and collects about 8 MB/s. Spares take time in proportion to their number, and large groups are slow if a packet has room for only a few bytes.
- A Collector's memory is in proportion to the packets that it holds, whatever they declare. Without `max_size`, it takes up to 2^24 of them.
- The `add` that brings enough packets rebuilds the data, so `data` rebuilds nothing. But if strays have changed the data more than 255 times, each call of `data` checks it again, which takes about 0.1 ms for each MB. `missing` looks at every group that has a packet.

## What's proved
These hold for all constraints and all data, short of running out of memory. The claims are stated against rules.stet, which says what's allowed in terms of plain streams, and against format.stet and lot.stet, which give the formats below. They rely on the claims of Stet's libraries.

**The proofs leave out negative sizes.** Passing one as `max_message_size`, as `max_size` or to `packet_count` panics, so check a size from outside with `MessageSize.of(n)`. Apart from that and a Receiver's limit above, making a Code, a Sender, a Receiver, settings or a Collector ends without a panic, and so does each of their methods.

**Codes**
- You get the code that you asked for just when the arguments have no mistake, some stream can go on forever, and at least two blocks may follow every such stream. A refusal names a fault that's really there.
- The report's fewest blocks is the true count after the symbols that it names, and no stream has fewer. A block carries all the whole bits that this leaves room for.

**Messages**
- The result of `encode` has only symbols of the alphabet and no forbidden sequence, even across blocks. The same is true of all that one Sender returns, joined together. Both write exactly the format below.
- `decode` gives back exactly the data that `encode` was given, and refuses all that `encode` couldn't have written.
- A Receiver with the same code gives back each of a Sender's messages once all its symbols have come, however they're split, until one is over its largest size. It then fails as too large.
- It only returns messages whose symbols it was given, in order, and `finish` succeeds only on a stream that a Sender could write. Once `next` has failed, it keeps failing in the same way, and keeps no symbols.
- With a largest size, it never delivers a longer message, whatever it's sent. It keeps less than that size plus ten bytes of an unfinished message, and one block's bits more after damage. After a `push`, it also holds at most twice as many symbols as it has yet to read. Once `next` has returned none, less than a block is left to read.

**Packets**
- Settings are made just when they meet these conditions. A packet needs room for a byte, and under 2^48 symbols and bits. A group needs at least one packet, and at most 255 with its spares, which can't be negative. The prefix and the suffix have to obey the constraints, the prefix can't be a dead end, and the format's bridge has to exist.
- `split` returns the fewest packets that the format allows, and `packet_count` says that number. Both fail just when it's over 2^24.
- Every packet has your prefix and your suffix, only symbols of the alphabet, no forbidden sequence, and the length that `packet_length` gives.
- `split` writes the format below, with the shortest bridge. The key, the mask and a body's first four bytes are only tested, since the claim shares their code.
- Suppose that a Collector has taken only undamaged packets of your data, which isn't over its largest size. Then it takes each of your packets under its own number, and says rightly whether it's new. Your data comes back exactly once no group lacks more packets than it has spares, and until then `data` returns none. That's so whatever their order, and whatever repeats and refusals come between.
- Whatever a Collector is given, a refusal or a repeat changes nothing, and it never lists as missing a packet that it would refuse as too large.
- It never returns data that's over its largest size or fails the check of the whole, or when most of its packets lie past that data's end. It checks the size and counts the packets on every call. It saves the answer of the check of the whole, which is proved never to be out of date.
- It keeps one piece of the data for each packet, and nothing for a group that it has no packet of. The rebuilt data takes at most as much again.

## What's only tested
- Tests compare `decode` and a Receiver with a plain reader, on which kind of damage is named, at what offset, and how soon.
- They check that a Collector refuses a packet that's damaged, is too large, conflicts, or has the wrong length, label, prefix, bridge or suffix. They also check which fault is named when a packet, settings or constraints have several.
- They compare a Collector with a plain list, and give it strays and forged packets. That covers which packets `missing` lists, when else `data` fails as mixed, and how soon it fails as too large.
- They check that stored messages and packets stay readable. The proofs would follow a change to the formats' definitions, so tests/format.tests and tests/packet_format.tests pin symbols that a separate program worked out.
- They check the rest of the report, the wording of failures, and that regular data gives packets with varied symbols.
- The scripts in test/ check that large streams, large data, strays and long forbidden sequences aren't slow. Nothing else checks time, and nothing checks how much memory is allocated.

To check all of it, run `stet prove --thorough` and then `stet test --thorough --scripts`.

## The formats
### Messages
A message is the data's length in bytes, as a shortest LEB128 varint, and then the data. Its bits, lowest first, are cut into numbers of as many bits as a block carries, and the last is filled up with zeros. The number n is written as block n, counting from 0 in dictionary order by byte value, of the blocks that may follow all the symbols before it.

### Packets
All numbers are little-endian. The *room* is the whole bytes that a packet's blocks carry, less 8.
1. The *key* is the XXH64 of the label, with the seed 256 × group size + spares. The *check* of some bytes is the low 32 bits of their XXH64, with the key as the seed.
2. The *whole* is the data's length as a shortest LEB128 varint, the data, and the check of those two, in 4 bytes. It's cut into *pieces* of the room's size, and the last is filled up with zeros.
3. The pieces form groups of the group size, in order, and the last may be short. A group of k pieces has them at the places 0 to k - 1, and its spare pieces at the places from k on. Byte i of the piece at place x is P(x), where P is the polynomial of degree below k that gives byte i of each of the first k. The arithmetic is in GF(256), modulo x^8 + x^4 + x^3 + x^2 + 1, where a byte's bit n is the coefficient of x^n.
4. Each piece gets a packet, whose number is its group's index × (group size + spares) + its place. The packet's *body* is that number in 3 bytes, a byte that's k in the last group and 0 in the others, and the piece.
5. The packet's bytes are the check of its body, in 4 bytes, and then the body and one zero byte, XORed with a mask. The mask is the output of SplitMix64, at 8 bytes for each number, with that check as its starting state.
6. The bits of those bytes, lowest first, are cut into one number for each block, and the 1 to 8 bits that are left over are dropped. The numbers are written as a message's are, with just the prefix before them.
7. The packet is the prefix, those blocks, a *bridge* and the suffix. The bridge is the first sequence of L symbols, in dictionary order by byte value, that leaves the whole packet with no forbidden sequence. It and the suffix may lead to a dead end.
8. L depends only on the settings. It's the least length, from 0, at which there's such a bridge for every sequence that's as long as the blocks and may follow the prefix, whether or not any data gives that sequence. With no suffix, it's 0.
