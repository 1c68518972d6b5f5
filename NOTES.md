# Notes

## Open questions
None.

## Rules that must always hold
1. No forbidden sequence appears anywhere in the output, even across blocks.
2. The output has only symbols of my alphabet.
3. My data comes back exactly, with its length, unless it's over the largest size that I gave a Receiver.
4. Every block carries the reported number of bits, whatever came before it, so the encoder never gets stuck.
5. Constraints that leave no capacity are refused, and those that leave some get all the whole bits that every reachable state can honor.
6. A stream that the encoder couldn't have written is refused, and never crashes my program.
7. A Receiver with a largest size never delivers a longer message, and what it keeps of an unfinished message is bounded by that size and the block length, whatever it's sent.
8. On a stream where no message declares more than that size, it answers just as a Receiver without one does.

## Other rules
- An alphabet that has a symbol twice is refused, as is a block length below 1, or of 2^48 or more.
- A forbidden sequence is refused if it's empty, or has a symbol that isn't in the alphabet, since that's likely a typing mistake that would let the real sequence through.
- The order of the alphabet and of the forbidden sequences doesn't change the encoding, and nor does repeating a sequence.
- Empty data takes a byte for its length, and so at least one block.
- `decode` takes exactly one message. Symbols after it are refused.
- Once a Receiver has found damage, it keeps failing with it, and discards whatever else is pushed. `next` has delivered the messages before it by then.
- A Receiver that has found no damage panics if it's given more than 2^56 symbols in all, since its offsets couldn't count them.
- A Receiver's largest size can't be negative, which its type rules out. A size of 0 allows only empty messages.
- A message is too large as soon as the block that completes its length is whole, and not before. The failure has that block's offset.
- `push` only stores symbols, and `next` and `finish` read them. So a largest size doesn't bound symbols that haven't been read yet, which may hold any number of whole messages.
- If one block has several kinds of damage, the first of these is named: a symbol that isn't allowed, an unused block, a malformed size, too large, bad padding.
- A state with few ways onward isn't steered around, since stored data depends on the capacity that it gives.
- A code isn't refused for the size of its table, since the caller chooses the block length, and can bound it.
- The messages of `encode` and of a Sender get no checksum, since their format is fixed.
- A Sender may be copied, so that a caller can go back after a failed write.
