# Notes

## Open questions
None.

## Rules that must always hold
1. No forbidden sequence appears anywhere in the output, even across blocks.
2. The output has only symbols of my alphabet.
3. My data comes back exactly, with its length, unless it's over the largest size that I gave a Receiver.
4. Every block carries the reported number of bits, whatever came before it, so the encoder never gets stuck.
5. Constraints that leave no capacity are refused, and those that leave some get all the whole bits that every reachable state can honor.
6. A stream that the encoder couldn't have written is refused, and never crashes my program.
7. A Receiver with a largest size never delivers a longer message, and what it keeps of an unfinished message is bounded by that size and the block length, whatever it's sent.
8. On a stream where no message declares more than that size, it answers just as a Receiver without one does.
9. Every packet has only symbols of my alphabet, and no forbidden sequence, even in or next to its prefix and its suffix.
10. My data, unless too large, comes back exactly from a Collector that has taken only its packets, just when no group lacks more packets than it has spares, whatever their order, and whatever repeats and refused packets come between.
11. A Collector never returns data that fails the check of the whole, or that's over its largest size, and nothing that it's given crashes my program.
12. A packet that's refused or repeated changes nothing, and a Collector's memory is in proportion to the packets that it holds, whatever they declare.
13. The same data and settings always give the same packets, and stored packets stay readable.
14. Every packet begins with my prefix and ends with my suffix, and has the length that its settings give.
15. With no prefix and no suffix, packets are exactly as they were before settings took them.
16. A Collector never returns data when most of the packets that it holds lie past that data's end.
17. A Collector never lists as missing a packet that it would refuse as too large.

## Other rules
- An alphabet that has a symbol twice is refused, as is a block length below 1, or of 2^48 or more.
- A forbidden sequence is refused if it's empty, or has a symbol that isn't in the alphabet, since that's likely a typing mistake that would let the real sequence through.
- The order of the alphabet and of the forbidden sequences doesn't change the encoding, and nor does repeating a sequence.
- Empty data takes a byte for its length, and so at least one block.
- `decode` takes exactly one message. Symbols after it are refused.
- Once a Receiver has found damage, it keeps failing with it, and discards whatever else is pushed. `next` has delivered the messages before it by then.
- A Receiver that has found no damage panics if it's given more than 2^56 symbols in all, since its offsets couldn't count them.
- A Receiver's largest size can't be negative, which its type rules out. A size of 0 allows only empty messages.
- A message is too large as soon as the block that completes its length is whole, and not before. The failure has that block's offset.
- `push` only stores symbols, and `next` and `finish` read them. So a largest size doesn't bound symbols that haven't been read yet, which may hold any number of whole messages.
- If one block has several kinds of damage, the first of these is named: a symbol that isn't allowed, an unused block, a malformed size, too large, bad padding.
- A state with few ways onward isn't steered around, since stored data depends on the capacity that it gives.
- A code isn't refused for the size of its table, since the caller chooses the block length, and can bound it.
- The messages of `encode` and of a Sender get no checksum, since their format is fixed.
- A Sender may be copied, so that a caller can go back after a failed write.
- Packet settings are also refused if a packet would have 2^48 symbols or bits, or more, since no list could hold it.
- If settings have several faults, the first of these is named: no room, blocks that are too long for a packet, the group size, negative spares, too many in a group, the prefix, the suffix, no bridge, a packet that's too long with its prefix, bridge and suffix.
- Packets aren't steered to suit a suffix. Settings are refused unless bridges of one length lead to it from wherever the blocks could end, even if it would fit were the blocks kept to certain states.
- A packet is damaged if its bridge isn't the one that `split` writes, even if it's clean.
- The limit of 2^24 packets counts the spares. Asking how many packets too much data takes fails just as splitting it does.
- If a packet has several faults, the first of these is named: the wrong length, damage, too large, a conflict.
- A packet that was made with another group size or number of spares is refused as damaged, like one with another label.
- A Collector fails as too large as soon as it knows the length, without waiting for packets that it might refuse. If there are enough packets and they fail the check, it fails as mixed instead, since the length may be wrong too.
- Packets of other data with the same label and settings are taken, if their numbers are free. A group is rebuilt from its lowest numbers, and no other choice is tried.
- If mixed packets disagree about where the data ends, and a piece of the length isn't held, the earliest end decides which are missing. So it does if the length is malformed, or needs over 2^24 packets.
- Asking for the data fails as mixed once there are enough packets for the earliest end that a packet gives, unless there are enough for the length too. So one stray spare can make it fail while packets are still listed as missing.
- Asking for the data changes nothing, so a Collector that failed as mixed may return data after more packets.
