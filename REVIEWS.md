# Reviews

## 2027-01-08, at 398b226
I found one bug, which is slowness, and no wrong answer, lost data or undocumented panic. Below, "DNA" is README.md's first code with 6 blocks per packet and no label, in groups of 10 with 2 spares unless it says otherwise, and A is 1,000 bytes of `a`.

### What I tried
- A built caller agreed with a separate model of README.md's formats on 22,000 random codes, of 1 to 256 symbols and blocks of 1 to 129, and on 61,000 packet settings. That covered capacity, refusals, messages cut into pieces, prefixes, suffixes, bridges of 0 to 11 symbols, and groups from 1 + 254 to 255 + 0. Packets came shuffled, repeated, cut and changed, with `data` and `missing` asked after each.
- The largest and smallest numbers as settings, exactly 2^24 packets and one byte more, and packets of 1.2 million symbols.
- Times as one argument changed: the primers, the spares, the room, the block length, 114,688 forbidden sequences, and sequences of 10,000 symbols.
- Packets of other data among good ones, and the gaps below.

### Bug
1. **With one stray packet, asking for the data after each packet takes minutes for 1 MB.**
   - *Input:* DNA in groups of 200 with 30 spares. Give a Collector packet 5 of 1,000,000 bytes of `b`. Then give it the 29,512 packets of 1,000,000 bytes of `a`, shuffled by `random.new(1)`. Call `data` after each one that it takes, and go on if that fails as `mixed`.
   - *Right answer:* `mixed`, in seconds. README.md suggests asking after each packet, though it only promises that none is quick. A caller has reason to go on asking, since NOTES.md says that a Collector that failed as mixed may return data after more packets. Without the stray, the loop has the data in 0.2 s.
   - *What it did:* the first `mixed` came after 0.1 s, and the other 2,976 took 115 s. With 2,000,000 bytes they took 390 s. In groups of 10 with 2 spares, 1 MB with about ten reads of each packet took 128 s.

### For the owner to decide
These follow README.md or NOTES.md, but could hurt a user.
1. **One stray can win over all the other packets, with no warning.** Give a DNA Collector packet 0 of "Hello, world", and then all 32 of A's. It takes 31 of those and refuses one as a conflict, and `data` returns "Hello, world". If A's packet 0 was lost, nothing is refused at all. Labels prevent it, but the default is no label.
2. **A stray spare can hide what's missing.** Give it A's packets 0 to 9, and packet 10 of 330 bytes of `b`. `data` fails as `mixed`, and `missing` says that nothing is missing and there's no more, though packet 0 gave the length, and 12 to 31 bring A back. NOTES.md says that the earliest end decides, but also that a spare that isn't needed does no harm.
3. **`missing` can ask for packets that the Collector refuses.** With `max_size: 100` and all of A's packets but 0, `data` returns none, and `missing` lists 0 and 5 to 11. It has just refused 5 to 11 as too large.
4. **A tag can't be kept for the ends of a packet alone.** Bytes without a newline, with a newline as the suffix, are refused as `bad_suffix`. DNA that also forbids the primers, to keep them out of the middle of a strand, is refused as `bad_prefix`. SPEC.md's rule requires that, but it's a usual way to frame packets.
5. **`no_bridge` can refuse settings whose packets would all be clean, even without steering.** Take `abyz` without `ya`, `yb`, `za` and `zb`, in blocks of 1, with 72 blocks per packet and the suffix `a`. The refusal says that some packets couldn't reach the suffix, but this code only ever writes `a` and `b`.
6. **Making settings has no time limit.** With 155 symbols that form separate cycles of the prime lengths from 2 to 19, and a suffix of one symbol, I stopped it after 200 s. It takes contrived constraints.
