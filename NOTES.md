# Notes

## Open questions
- **Should a state with few ways onward lower the capacity, or be steered around?** SPEC.md asks for a capacity that every reachable state can honor, so here it lowers it, and only true dead ends are removed. With the alphabet `abc` and the forbidden sequences `ca` and `cb`, a `c` can only be followed by more of them, so the constraints are refused, although a code that never used `c` would work. The refusal names the symbols that lead to that state, so that the user can forbid them too. A milder case isn't refused: in `abcdefgh`, if only `g` or `h` may follow either of those two, a block of 32 carries 32 bits, where never using them would carry 82. Steering around such states would change the format.
- **Should a code that needs too much memory be refused?** SPEC.md gives no limit, so there's none, and running out of memory stops the program with no failure to catch. Bytes without `+++` take 6 GB in blocks of 65,536. Even a refusal for no capacity comes only after the table is built. The alternative is an option for the table's largest size, whose default would refuse some codes that work today.
- **Should a Receiver have a largest message size?** It has none, so it waits for any declared length below 2^64, and a peer or a damaged length can make it hold all the data that follows. Its memory grows only with the symbols that it's given. The alternative is an option that fails on a longer message.
- **Should a message have a checksum?** SPEC.md asks for none, so some damage gives wrong data without a failure, as can giving `decode` a Sender's later message, or a Receiver several results of `encode`. One would cost capacity, and change the format.
- **Should it be an error to copy a Sender?** A copy lets a caller go back after a write that failed. But Stet copies one without a warning if it's stored and then used again, and sending from both can form a forbidden sequence. A `unique type` would stop that, and also stop callers from copying anything that holds a Sender.

## Rules that must always hold
1. No forbidden sequence appears anywhere in the output, even across blocks.
2. The output has only symbols of my alphabet.
3. My data comes back exactly, with its length.
4. Every block carries the reported number of bits, whatever came before it, so the encoder never gets stuck.
5. Constraints that leave no capacity are refused, and those that leave some get all the whole bits that every reachable state can honor.
6. A stream that the encoder couldn't have written is refused, and never crashes my program.

## Other rules
- An alphabet that has a symbol twice is refused, as is a block length below 1, or of 2^48 or more.
- A forbidden sequence is refused if it's empty, or has a symbol that isn't in the alphabet, since that's likely a typing mistake that would let the real sequence through.
- The order of the alphabet and of the forbidden sequences doesn't change the encoding, and nor does repeating a sequence.
- Empty data takes a byte for its length, and so at least one block.
- `decode` takes exactly one message. Symbols after it are refused.
- Once a Receiver has found damage, it keeps failing with it, and discards whatever else is pushed. `next` has delivered the messages before it by then.
- A Receiver that has found no damage panics if it's given more than 2^56 symbols in all, since its offsets couldn't count them.
