# avoid

Encodes any data as a stream of symbols that never contains a sequence that you forbid, such as a command prefix or one symbol four times in a row.

You give it an alphabet, the forbidden sequences and a block length. It builds a state machine of safe continuations, removes the dead ends, and counts the paths through what's left. Each piece of your data is then the number of a path.

## Using it
Add this folder to your project with `stet add path/to/avoid local/avoid`.

```stet
import local/avoid { Code }

fn main() {
  code = Code("ACGT", ["AAAA", "CCCC", "GGGG", "TTTT"], 32)
  Console.print("{code.report()}")

  strand = code.encode("Hello, world")
  Console.print(strand.utf8_lossy())
  Console.print(code.decode(strand).utf8_lossy())
}
```
```text
symbols per block: 32
bits per block: 63 (1.969 per symbol)
states: 13
fewest blocks: 9672757400106120609, after "AAA"
AGTGATGGCAGAAGGGCCTGTGGCAAGCTTTAAACAAACAAACATTGGCAGGGCGCTACTAGAG
Hello, world
```

A symbol is a byte, so an alphabet has up to 256 of them. A character such as `é` counts as its separate bytes, which the output doesn't keep together.

| Call | What it does |
|-|-|
| `Code(alphabet, forbidden, block_length)` | Makes a code, or fails with `Refused`. |
| `code.report()` | Says how many bits each block carries, and which state keeps that from being more. |
| `code.encode(data)` | Returns one message, in whole blocks. |
| `code.decode(symbols)` | Returns the data, or fails with `Damaged`, which says where the problem is. |

**For several messages on one channel, use a Sender.** Two results of `code.encode` that are sent back to back can form a forbidden sequence where they meet. A Sender carries on from where its last message ended, and a Receiver finds the messages again, in symbols that arrive in pieces of any size.

```stet
import local/avoid { Code, Receiver, Sender }

fn main() {
  code = Code(List.filled_by(256, byte => u8(byte)), ["+++"], 8)
  var sender = Sender(code)

  // Without a size, a peer or a damaged length could make it wait for, and hold, data without end.
  var receiver = Receiver(code, max_message_size: 1_000)
  for text in ["+++ATH0", "still connected"] {
    receiver.push(sender.encode(text))
    while receiver.next() is some(message) { Console.print(message.utf8_lossy()) }
  }

  _ = receiver.finish()  // This fails if the symbols ended inside a message.
}
```
demo/main.stet has all the examples.

**Give a Receiver a largest message size.** Without one, it waits for any length that a message declares, so a peer can use up your memory, and one damaged symbol can silence it. `max_message_size` counts the bytes of data in one message, without its length or padding, and a message of exactly that size is delivered. If one declares more, `next` delivers the messages before it, and fails with `too_large` as soon as the block that completes its length is whole. As after other damage, it then keeps failing, and discards what's pushed. `push` only stores symbols, so call `next` until it returns none after each one, or they pile up whatever the size. A negative size doesn't compile, or panics if it's worked out as the program runs, so check one from outside with `MessageSize.of(n)`.

A block's meaning depends on the symbols before it, and there's no checksum. So these mistakes can go unnoticed, as can damage that turns one valid message into another:
- **Mixing the two ways.** Read `code.encode`'s result with `code.decode`, and a Sender's with one Receiver, from its first symbol. Any other pairing can return wrong data without failing. With the modem's code above, that's about one random message in 400.
- **Sending anything but all of one Sender's symbols, in order.** A forbidden sequence can form where a message was left out, or next to a header of your own. It can too where a new Sender or a copy takes over, so pass a Sender with `edit`.

Call `next` until it returns none before you call `finish`. If `finish` fails, it returns none of the whole messages that were still waiting.

## Packets
One bad symbol ruins a message, mostly unnoticed. Where symbols get lost, damaged or reordered, as DNA strands and datagrams do, split your data into packets, and collect it from those that survive.

```stet
import local/avoid { Code, Collector, PacketSettings }

fn main() {
  code = Code("ACGT", ["AAAA", "CCCC", "GGGG", "TTTT"], 32)
  settings = PacketSettings(
    code,
    blocks_per_packet: 6,
    group_size: 10,
    spares: 2,
    label: "poem 1",
    prefix: "ACACGACGCTCTTCCGATCT",
    suffix: "AGATCGGAAGAGCACACGTC",
  )

  Console.print("{settings.packet_length()} symbols per strand")
  var strands = settings.split("So long lives this. ".repeat(50))
  strands[3][100] = 'N'

  var collector = Collector(settings, max_size: 10_000)
  for strand in strands[2..] {
    _ = collector.add(strand) catch reason { Console.print("refused: {reason}") }
  }

  for range in collector.missing().ranges {
    Console.print("missing: {range.first} to {range.last}")
  }

  _ = collector.add(strands[0])
  if collector.data() is some(data) { Console.print("{data.size} bytes came back") }
}
```
```text
233 symbols per strand
refused: the packet is damaged, or has another label or other settings
missing: 0 to 1
missing: 3 to 3
1000 bytes came back
```

A packet has room for the whole bytes that its blocks carry, less 8 for its own use. Here that's 39 bytes, in 192 of its 233 symbols. The data, its length and a 32-bit check of the whole fill as few packets as they can. These form groups, of which the last may be short, and each group is followed by its spares. A group may lose as many packets as it has spares, whichever they are. Packets are numbered from 0, and masked, so that regular data gives symbols as varied as random data does.

Every packet begins with your `prefix` and ends with your `suffix`, such as a pair of primers, and a Collector takes it with them on. The whole packet has no forbidden sequence, even where they meet the blocks. That can take a *bridge* of a few symbols before the suffix, which is as long in every packet, so ask `packet_length` and don't add it up yourself. Here the blocks may end in `AAA` and the suffix begins with `A`, so the bridge has one symbol. Settings are refused if their packets might not be clean:
- `bad_prefix` or `bad_suffix` means that it has a forbidden sequence, or a symbol that isn't in the alphabet, or that the prefix leads to a dead end.
- `no_bridge` means that bridges of no one length lead to the suffix from wherever the blocks could end. That takes unusual constraints, such as symbols that can never come again after others, or kinds that have to take turns. A prefix that settles whose turn it is may help.

| Call | What it does |
|-|-|
| `PacketSettings(code, blocks_per_packet, group_size, spares, label, prefix, suffix)` | Makes settings, or fails with `BadSettings`. A group and its spares can be up to 255 packets. The label is any bytes. It, the prefix and the suffix are empty by default, and take no room. |
| `settings.split(data)` | Returns the packets in order, or fails with `TooManyPackets` if there would be over 2^24. |
| `settings.packet_count(size)` | Says how many packets that many bytes take, or fails in the same way. |
| `settings.packet_length()` | Says how many symbols every packet has, with its prefix, its bridge and its suffix. |
| `Collector(settings, max_size)` | Makes a Collector, which owns its settings and their Code. The size is optional. |
| `collector.add(packet)` | Returns the packet's `number`, and whether it `is_new`. It fails with `BadPacket`, as `wrong_length`, `damaged`, `too_large` or `conflict`. A refusal or a repeat changes nothing, so go on. |
| `collector.data()` | Returns the data, or none while some group lacks more packets than it has spares. It fails with `BadData`, as `mixed` or `too_large`. It rebuilds nothing, so you can ask after each packet, even after a failure. |
| `collector.missing()` | Returns the `ranges` of numbers that are missing from those groups, except any that it would refuse as too large. Until it knows where the data ends, it leaves out the groups after the highest that it has a packet of, and sets `may_be_more`. If it holds the packets that give the data's length, without having to rebuild any, that length decides where the data ends. It looks at every group that it has a packet of. |

- **Each packet travels alone, so don't join them.** A forbidden sequence can form where two meet, or next to a header that you paste on, and a Collector takes exactly one packet at a time.
- **If you pasted symbols onto stored packets, go on cutting them off,** and collect those with no prefix and no suffix. A prefix can change the blocks after it, and a suffix can add a bridge, so such packets may not be the ones that these settings make.
- **The checks catch accidents, and not forgery.** Anyone who knows the format can make packets that pass them, and a label is no secret key. A damaged packet passes its own check about once in 2^32, and wrong data then passes the check of the whole about as rarely.
- **Give each lot of data its own label.** Without that, a Collector can't tell their packets apart, unless two have the same number. If it has enough packets and they don't pass the check of the whole, `data` fails as `mixed`, and can't say which are the strays. It also fails as `mixed` if they pass, but it holds more packets numbered past that data's last packet than up to it. Spares count, and repeats and refused packets don't.
- **`mixed` isn't always final.** A stray can cause it even as a spare that isn't needed, by saying that the data ends early. More of your packets may mend it, so go on with those that `missing` lists, and then with any others that the Collector lacks.
- **Without labels, you can still get another lot's data, with no warning.** That happens when there are enough strays to make up their own data, and no more than half of the packets held lie past its end. One stray is enough if its data fits in one packet: ask right after packet 0 of "Hello, world", before yours have come, and that's what you get. It stays so if your data takes too few packets to outnumber the strays, or if `max_size` refuses those that would.
- **Give a Collector a largest size.** Its memory is in proportion to the packets that it holds, whatever they declare, but without `max_size` it takes up to 2^24 of them. With one, it refuses a packet whose number data of that size wouldn't reach, and `data` fails as `too_large` as soon as the length is known to be over it.

With the settings above, test/large_packets.stet splits about 6 MB/s and collects about 8 MB/s, on one core, once it's built by `stet build`. Both are about a fifth faster without the primers. Spares take time in proportion to their number, and large groups are slow if a packet has room for only a few bytes.

A Collector rebuilds the data in the `add` that gives it enough packets. After that, `add` compares each new packet with it, and only rebuilds that packet's group if they disagree. If strays have changed it more than 255 times, as when two lots are shuffled together, each call of `data` has to make the check of the whole again, which takes about 0.1 ms for each MB.

Making settings with a short suffix takes about as long as making the code, however long the packets and the forbidden sequences are, unless thousands of lengths have to be tried for the bridge. It can take a very long time if the constraints have many separate cycles of different lengths, so put a time limit on it if they come from outside.

## Capacity
A block carries the most whole bits that every reachable state has enough blocks for. If that's less than one bit, the constraints are refused:
- `only_dead_ends` means that every stream comes to a point where nothing may follow.
- `no_capacity(symbols)` means that only one block may follow those symbols. A longer block may help, or else forbidding those symbols too.

One state with few ways onward lowers the capacity of every block, even if a stream could keep away from it. The report names the symbols that lead there, and forbidding those may raise the capacity.

Longer blocks waste less, but the table of counts grows with the number of states times the square of the block length, and nothing limits it. The DNA code above takes 1.5 GB with blocks of 30,000. Running out of memory stops the program, so set your own limit on a block length that comes from outside. A Sender and a Receiver each own their Code, so passing one that you go on using copies that table. These rough times are from test/large.stet, on one core:

| Constraints | Block length | Making the code | Encoding | Decoding |
|-|-:|-:|-:|-:|
| Bytes without `+++` | 8 | under 1 ms | 40 MB/s | 75 MB/s |
| DNA without runs of four | 32 | under 1 ms | 8 MB/s | 12 MB/s |
| DNA without runs of four | 4,000 | 35 ms | 0.5 MB/s | 0.7 MB/s |
| Letters without 5,000 words | 16 | 130 ms | 2 MB/s | 3 MB/s |

## The format
A message is the data's length in bytes, as a shortest LEB128 varint, and then the data. Its bits, lowest first, are cut into numbers of as many bits as a block carries, and the last is filled up with zeros. The number n is written as block n, counting from 0 in dictionary order by byte value, of the blocks that may follow all the symbols before it.

### The format of packets
All numbers are little-endian. The *room* is the whole bytes that a packet's blocks carry, less 8.
1. The *key* is the XXH64 of the label, with the seed 256 × group size + spares. The *check* of some bytes is the low 32 bits of their XXH64, with the key as the seed.
2. The *whole* is the data's length as a shortest LEB128 varint, the data, and the check of those two, in 4 bytes. It's cut into *pieces* of the room's size, and the last is filled up with zeros.
3. The pieces form groups of the group size, in order, and the last may be short. A group of k pieces has them at the places 0 to k - 1, and its spare pieces at the places from k on. Byte i of the piece at place x is P(x), where P is the polynomial of degree below k that gives byte i of each of the first k. The arithmetic is in GF(256), modulo x^8 + x^4 + x^3 + x^2 + 1, where a byte's bit n is the coefficient of x^n.
4. Each piece gets a packet, whose number is its group's index × (group size + spares) + its place. The packet's *body* is that number in 3 bytes, a byte that's k in the last group and 0 in the others, and the piece.
5. The packet's bytes are the check of its body, in 4 bytes, and then the body and one zero byte, XORed with a mask. The mask is the output of SplitMix64, at 8 bytes for each number, with that check as its starting state.
6. The bits of those bytes, lowest first, are cut into one number for each block, and the 1 to 8 bits that are left over are dropped. The numbers are written as a message's are, with just the prefix before them.
7. The packet is the prefix, those blocks, a *bridge* and the suffix. The bridge is the first sequence of L symbols, in dictionary order by byte value, that leaves the whole packet with no forbidden sequence. It and the suffix may lead to a dead end.
8. L depends only on the settings. It's the least length, from 0, at which there's such a bridge for every sequence that's as long as the blocks and may follow the prefix, whether or not any data gives that sequence. With no suffix, it's 0.

## What's proved
These hold for all constraints and all data, short of running out of memory. The claims are stated against rules.stet, which says in terms of plain streams what's allowed, how blocks are counted and numbered, and what a bridge is, and format.stet, which says what a message and a packet are. They rely on the claims of the Stet libraries that are used, such as `big`, `leb128` and `xxh`.

The proofs leave out negative sizes. Passing one as `max_message_size`, as `max_size` or to `packet_count` panics, so check a size from outside with `MessageSize.of(n)`.

**Making a code**
- A code is made if the arguments have no mistake, some stream can go on forever, and at least two blocks may follow every such stream. Otherwise it's refused, and the fault that the refusal names is really there.
- A code has the alphabet, the sequences and the block length that you asked for.
- The report's fewest blocks is the true count after the symbols that it names, and no stream has fewer. A block carries all the whole bits that this leaves room for, and encoding never gets stuck.
- Making a code ends, and doesn't panic.

**Encoding and decoding**
- The result of `encode` has no forbidden sequence, even across blocks, and has only symbols of the alphabet. The same is true of all that one Sender returns, joined together.
- Both write exactly the format above.
- `decode` gives back exactly the data that `encode` was given, with its length, and refuses all that `encode` couldn't have written.
- `report`, `encode`, `decode` and a Sender's `encode` end without a panic, as does making a Sender or a Receiver.

**Receiving**
- A Receiver with the same code gives back a Sender's messages, however their symbols are split and whenever `next` is called. `next` returns a message once all its symbols have come, even if damage follows it. The exception is a message over its largest size, where it fails as too large.
- A Receiver with a largest size never delivers a longer message. Whatever it's sent, what it has decoded of an unfinished message is less than that size plus ten bytes, and one block's bits more once it has found damage.
- It accepts the same streams as a Receiver without a size, with the same messages, except that it refuses those with a longer message as too large.
- It only returns messages whose symbols it was given, in order, just as a Sender writes them. `finish` succeeds only if the whole stream is one that a Sender writes.
- Once `next` has failed, it keeps failing with the same damage.
- After a `push`, it holds at most twice as many symbols as it has yet to read, besides the data of an unfinished message. Once `next` has returned none, less than a block is left to read, and once it has failed, no symbols are kept.
- `next` and `finish` end without a panic on any symbols. `push` only panics if one Receiver is given more than 2^56 symbols in all, which it checks on each call.

**Splitting into packets**
- Settings are made if all of these hold, and are refused otherwise:
  - A packet has room for at least one byte, and has under 2^48 symbols and bits.
  - The group size is at least 1, the spares aren't negative, and together they're at most 255.
  - The prefix and the suffix have only symbols of the alphabet and no forbidden sequence, and the prefix doesn't lead to a dead end.
  - One length of bridge works after all the blocks that may follow the prefix, even those that no data gives.
- `split` returns the fewest packets that hold the data, its length and its check, with each group's spares, and `packet_count` says that number. Both fail just when it's over 2^24.
- Every packet begins with your prefix and ends with your suffix. With those on, it has only symbols of the alphabet, no forbidden sequence, and the length that `packet_length` gives.
- The bridge has the least length that works after all those blocks, and there's none without a suffix. The prefix and the suffix take none of the room for data.
- `split` writes the format above. Its definition shares the code for the key, the mask, and a body's first four bytes, so those are only tested.

**Collecting packets**

The first two rules assume that your data isn't over the Collector's largest size, and that it has taken only undamaged packets of that data, split with the same settings. That it refuses damaged packets, and those with another label, is only tested.
- Your data comes back exactly once no group lacks more packets than it has spares, and until then `data` returns none. That's so whatever their order, and whatever repeats and refused packets come between.
- The Collector takes each of your packets under its own number, and says rightly whether it's new.
- A refusal or a repeat changes nothing, whatever a Collector has been given.
- It never returns data that's over its largest size, or that fails the check of the whole. It checks the size on every call. It keeps the check's answer between calls, and that's always the answer for the packets that it holds now.
- It never returns data when most of the packets that it holds lie past that data's end, whatever it has been given.
- It never lists as missing a packet that it would refuse as too large.
- It keeps nothing for a group that it has no packet of, and keeps one room's worth of data for each packet, whatever the packet declares. Once it has enough packets, it also keeps the pieces that they give, which take at most as much again.
- Making settings or a Collector, `packet_count`, `packet_length`, `split`, `add`, `data` and `missing` end without a panic, whatever data or symbols they're given.

## What's only tested
- Which kind of damage a failure names, its offset, and that `next` reports it as soon as the damaged block is whole. That includes how soon a message is found to be too large, and that a largest size changes none of these for other damage. Tests compare them with a plain reader, with and without a size, on damaged and made-up streams that arrive in pieces.
- That stored messages stay readable. The proofs would follow a change to the format's own definition, so tests/format.tests pins messages that a separate program worked out. Slow models that share no code with the package check the format and the capacity too.
- The report's number of states and bits per symbol, that the stream it names is a shortest one, and the wording of the report and the failures.
- That a packet is refused if it has the wrong length, is damaged, has another label, prefix, bridge or suffix, conflicts, or has a number that's too large, and which of these is named. So is which fault of the settings is named. No 32-bit check can catch all damage.
- Which other packets `missing` lists or leaves out, when else `data` fails as mixed, and how soon it fails as too large. Tests compare a Collector with a plain list, on one lot of data and on mixtures, and give it packets that were made up to pass their checks.
- That regular data gives varied symbols, and that stored packets stay readable, which includes that packets with no prefix and no suffix are as they always were. tests/packet_format.tests pins packets that a separate program worked out.
- That a Receiver isn't slow on a large stream, that packets aren't slow for large data, that asking for the data isn't slow among strays, and that settings aren't slow with a long forbidden sequence. Nothing else checks time, and nothing checks how much memory is allocated.
