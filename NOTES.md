# Notes

## Open questions
- **Should a state with few ways onward lower the capacity, or be steered around?** SPEC.md asks for a capacity that every reachable state can honor, so here it lowers it, and only true dead ends are removed. With the alphabet `abc` and the forbidden sequences `ca` and `cb`, a `c` can only be followed by more of them, so the constraints are refused, although a code that never used `c` would work. The refusal names the symbols that lead to that state, so that the user can forbid them too.

## Rules that must always hold
1. No forbidden sequence appears anywhere in the output, even across blocks.
2. The output has only symbols of my alphabet.
3. My data comes back exactly, with its length.
4. Every block carries the reported number of bits, whatever came before it, so the encoder never gets stuck.
5. Constraints that leave no capacity are refused, and those that leave some get all of it.
6. A stream that the encoder couldn't have written is refused, and never crashes my program.

## Other rules
- An alphabet that has a symbol twice is refused, as is a block length below 1, or of 2^48 or more.
- A forbidden sequence is refused if it's empty, or has a symbol that isn't in the alphabet, since that's likely a typing mistake that would let the real sequence through.
- The order of the alphabet and of the forbidden sequences doesn't change the encoding, and nor does repeating a sequence.
- Empty data takes a byte for its length, and so at least one block.
- `decode` takes exactly one message. Symbols after it are refused.
- Once a Receiver has found damage, it keeps failing with it, and discards whatever else is pushed. `next` has delivered the messages before it by then.
- If `finish` fails, it returns no messages, so call `next` until it returns none first.
- A Receiver sets no limit on a message's size. Its memory grows only with the symbols that it's given, and not with the length that a message declares.
- A Receiver that has found no damage panics if it's given more than 2^56 symbols in all, since its offsets couldn't count them.
