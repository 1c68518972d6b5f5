# Notes

## Open questions
- **Should a state with few ways onward lower the capacity, or be steered around?** SPEC.md asks for a capacity that every reachable state can honor, so here it lowers it, and only true dead ends are removed. With the alphabet `abc` and the forbidden sequences `ca` and `cb`, a `c` can only be followed by more of them, so the constraints are refused, although a code that never used `c` would work. The refusal names the symbols that lead to that state, so that the user can forbid them too.

## Rules that must always hold
1. No forbidden sequence appears anywhere in the output, even across blocks.
2. The output has only symbols of my alphabet.
3. My data comes back exactly, with its length.
4. Every block carries the reported number of bits, whatever came before it, so the encoder never gets stuck.
5. Constraints that leave no capacity are refused, and those that leave some get all of it.
6. A stream that the encoder couldn't have written is refused, and never crashes my program.
