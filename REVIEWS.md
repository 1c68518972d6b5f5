# Reviews

## 2027-01-08, at 398b226
I found one bug, which is slowness, and no wrong answer, lost data or undocumented panic. Below, "DNA" is README.md's first code with 6 blocks per packet and no label, in groups of 10 with 2 spares unless it says otherwise, and A is 1,000 bytes of `a`.

### What I tried
- A built caller agreed with a separate model of README.md's formats on 22,000 random codes, of 1 to 256 symbols and blocks of 1 to 129, and on 61,000 packet settings. That covered capacity, refusals, messages cut into pieces, prefixes, suffixes, bridges of 0 to 11 symbols, and groups from 1 + 254 to 255 + 0. Packets came shuffled, repeated, cut and changed, with `data` and `missing` asked after each.
- The largest and smallest numbers as settings, exactly 2^24 packets and one byte more, and packets of 1.2 million symbols.
- Times as one argument changed: the primers, the spares, the room, the block length, 114,688 forbidden sequences, and sequences of 10,000 symbols.
- Packets of other data among good ones, and the gaps below.

### Bug
1. **With one stray packet, asking for the data after each packet takes minutes for 1 MB.**
   - *Input:* DNA in groups of 200 with 30 spares. Give a Collector packet 5 of 1,000,000 bytes of `b`. Then give it the 29,512 packets of 1,000,000 bytes of `a`, shuffled by `random.new(1)`. Call `data` after each one that it takes, and go on if that fails as `mixed`.
   - *Right answer:* `mixed`, in seconds. README.md suggests asking after each packet, though it only promises that none is quick. A caller has reason to go on asking, since NOTES.md says that a Collector that failed as mixed may return data after more packets. Without the stray, the loop has the data in 0.2 s.
   - *What it did:* the first `mixed` came after 0.1 s, and the other 2,976 took 115 s. With 2,000,000 bytes they took 390 s. In groups of 10 with 2 spares, 1 MB with about ten reads of each packet took 128 s.

### For the owner to decide
These follow README.md or NOTES.md, but could hurt a user.
1. **One stray can win over all the other packets, with no warning.** Give a DNA Collector packet 0 of "Hello, world", and then all 32 of A's. It takes 31 of those and refuses one as a conflict, and `data` returns "Hello, world". If A's packet 0 was lost, nothing is refused at all. Labels prevent it, but the default is no label.
2. **A stray spare can hide what's missing.** Give it A's packets 0 to 9, and packet 10 of 330 bytes of `b`. `data` fails as `mixed`, and `missing` says that nothing is missing and there's no more, though packet 0 gave the length, and 12 to 31 bring A back. NOTES.md says that the earliest end decides, but also that a spare that isn't needed does no harm.
3. **`missing` can ask for packets that the Collector refuses.** With `max_size: 100` and all of A's packets but 0, `data` returns none, and `missing` lists 0 and 5 to 11. It has just refused 5 to 11 as too large.
4. **A tag can't be kept for the ends of a packet alone.** Bytes without a newline, with a newline as the suffix, are refused as `bad_suffix`. DNA that also forbids the primers, to keep them out of the middle of a strand, is refused as `bad_prefix`. SPEC.md's rule requires that, but it's a usual way to frame packets.
5. **`no_bridge` can refuse settings whose packets would all be clean, even without steering.** Take `abyz` without `ya`, `yb`, `za` and `zb`, in blocks of 1, with 72 blocks per packet and the suffix `a`. The refusal says that some packets couldn't reach the suffix, but this code only ever writes `a` and `b`.
6. **Making settings has no time limit.** With 155 symbols that form separate cycles of the prime lengths from 2 to 19, and a suffix of one symbol, I stopped it after 200 s. It takes contrived constraints.

## 2027-01-08, at 069b116
This second review looked where the first didn't. I found one more case of slowness, which takes a large set of constraints, and no wrong answer, lost data or panic beyond what README.md warns of. The code hasn't changed, so the first review's bug is still open.

### What I tried
- `decode` and a Receiver agreed with a separate model on 30,720 streams of 3,840 random codes, on each message, each kind of damage, its offset and how soon it's reported. The streams were whole, changed, cut, badly padded, or declared lengths that are overlong or up to 2^70. They came in pieces, with largest sizes from 0 to 2^63 - 1, or none. The report's states and shortest stream agreed too.
- With 1,500 packet settings, strays past the data's end never changed what `data` returned. They never hid a packet from a `missing` that said there was no more.
- The same caller, built as JavaScript and as Wasm, gave the native answers on all of that.
- With no prefix and no suffix, 481 random settings gave the same packets as the code at d2c8691 did, before settings took them.
- README.md's three examples in a program that imports the package, 64 tasks that share one Code and its settings, and `stet release`. All worked.
- Time and memory with thousands of sequences over all 256 bytes, and with 100,000 of DNA. I also tried the gaps that README.md names for messages.

### Bug
1. **With many forbidden sequences, one long one makes settings with a short suffix take minutes.**
   - *Input:* all 256 bytes in blocks of 8. Forbid 20,000 sequences of 16 bytes, each byte drawn by `below(256)` from `random.new(1)`, and also a run of 4,096 zero bytes. Make settings with 1,000 blocks per packet, groups of 10 with 2 spares, and the suffix `"\r\n"`.
   - *Right answer:* settings for packets of 8,003 symbols, in seconds. README.md says that a short suffix usually takes about as long as making the code, which is 4.4 s here, and only warns of many separate cycles. Without the run of zeros, the settings take 1.9 s, and give the same length.
   - *What it did:* it made those settings after 122 s. With a run of 1,024 and 150 blocks per packet, it took 32 s.

### For the owner to decide
These don't break README.md or NOTES.md, but could hurt a user.
1. **A modest list of forbidden sequences can take gigabytes, even with short blocks.** The 20,000 above are 320 KB. Their code takes 1.6 GB to make, and 3.1 GB with a suffix. README.md only tells callers to limit the block length, and running out of memory stops the program.
2. **Most damage to a message gives wrong data, with no warning.** Of the 12,288 ways to change one base in DNA's `encode` of A, `decode` accepts 11,246. Only packets have a check.
3. **A sender that restarts can corrupt or silence a Receiver.** I sent one random message of 20 bytes from a Sender, and one from a new Sender, 19,999 times. With README.md's modem code, the second came out wrong, with no failure, 62 times. With DNA, the Receiver had no largest size and was left waiting 7,501 times, and a forbidden sequence formed at the join 661 times. A Sender can be copied, but there's no way to save one and go on from it after a restart.
4. **`finish` discards whole messages if the last one is cut short.** Push three DNA messages without the last symbol, and call `finish` before `next`. It fails as `truncated`, and the first two are gone with the Receiver.
5. **An alphabet with one character such as `é` is accepted, and gives invalid UTF-8.** With `abcé` in blocks of 8, "Hello, world" has stray halves of `é`, which `utf8_lossy`, as in README.md's example, would replace. `äö` is refused, but only because its two characters share a byte.
