# Notes

## Open questions
None.

## Rules that must always hold
1. Messages and packets have only symbols of my alphabet, and no forbidden sequence, even across blocks, or in or next to a prefix or a suffix.
2. My data comes back exactly, with its length, unless it's over the largest size that I gave. A Collector that has taken only its packets gives it back just when no group lacks more packets than it has spares, whatever their order, and whatever repeats and refused packets come between.
3. Every block carries the reported number of bits, which is all the whole bits that every reachable state can honor, so the encoder never gets stuck. Constraints that leave no capacity are refused.
4. A stream that the encoder couldn't have written is refused. No such stream crashes my program, and nor does anything that a Collector is given.
5. A Receiver with a largest size never delivers a longer message, and what it keeps of an unfinished message is bounded by that size and the block length, whatever it's sent. If no message declares more than that size, it answers just as a Receiver without one does.
6. Every packet begins with my prefix and ends with my suffix, and has the length that its settings give.
7. The same data and settings always give the same packets, and stored packets stay readable.
8. A Collector never returns data that fails the check of the whole or is over its largest size, or when most of the packets that it holds lie past that data's end.
9. A packet that's refused or repeated changes nothing, and a Collector's memory is in proportion to the packets that it holds, whatever they declare.
10. A Collector never lists as missing a packet that it would refuse as too large.

## Other rules
### Codes
- An alphabet that has a symbol twice is refused, as is a block length below 1, or of 2^48 or more.
- A forbidden sequence is refused if it's empty, or has a symbol that isn't in the alphabet, since that's likely a typing mistake that would let the real sequence through.
- If constraints have several mistakes, the first of these is named: the block length, a repeated symbol, the earliest sequence that's refused.
- The order of the alphabet and of the forbidden sequences doesn't change the encoding, and nor does repeating a sequence.

### Messages
- `decode` takes exactly one message. Symbols after it are refused.
- A message is too large as soon as the block that completes its length is whole, and not before. The failure has that block's offset.
- If one block has several kinds of damage, the first of these is named: a symbol that isn't allowed, an unused block, a malformed size, too large, bad padding.
- A Sender may be copied, so that a caller can go back after a failed write.

### Packets
- If settings have several faults, the first of these is named: no room, blocks that are too long for a packet, the group size, negative spares, too many in a group, the prefix, the suffix, no bridge, a packet that's too long with its prefix, bridge and suffix.
- If a packet has several faults, the first of these is named: the wrong length, damage, too large, a conflict.
- A packet is damaged if its bridge isn't the one that `split` writes, even if it's clean.
- A packet that was made with another group size or number of spares is refused as damaged, like one with another label.
- A group is rebuilt from its lowest numbers, and no other choice is tried.
- If there are enough packets and they fail the check, the data fails as mixed even if its length is too large, since the length may be wrong too.
- In telling whether most packets lie past the data's end, spares count, and repeats and refused packets don't.
- Until a Collector knows where the data ends, it lists nothing as missing after the highest group that it has a packet of.
- If mixed packets disagree about where the data ends, the length decides which are missing, so long as its own pieces are held. Otherwise the earliest end does, as it does if the length is malformed or needs over 2^24 packets.
- Asking for the data fails as mixed once there are enough packets for the earliest end that a packet gives, unless there are enough for the length too.
