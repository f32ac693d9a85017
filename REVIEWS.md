# Reviews

## 2027-01-08, at 78dc075
**No bug found.**

### What was tried
All of it went through a separate program that imports the package, which isn't committed.
- 4,000 random histories, against an independent model with 200 digits and an exact pilot test. They had 0 to 5 factors, spreads from 1e-25 to nearly 1e9 times the noise, resets, limits, confirmations, withdrawals, reloads, and sheets with repeats and bad entries. Every setting, flag, verdict, doubt and refusal agreed, and every estimate was within 1e-9 of its uncertainty.
- Twelve histories of 200,000 runs, with wide spreads, and with labels that are crossed or always go together. No estimate was off by more than 0.00003 of its uncertainty.
- Ties between settings, targets at and just beyond half a step outside, and the widest range of settings.
- Names that are empty, 1 MB long, or hold a NUL or a whole saved file, and results such as -0, 5e-324 and ±1e30. They all save and load unchanged.
- A saved file that's cut at each byte, doubled, or has a misspelled field, a repeated one or an impossible history. Each is refused.
- Sheets of 20,000 to a million runs, in order, reversed and shuffled. Each took less than a save and load. A sheet of the last 10 took about 0.1 ms at every size, and a sheet of one took as long as `report`.

### For the owner to decide
These follow the rules as written, but could hurt a user. Those with tanks start from the README's first example, with a limit of 4. Runs use a setting of 40, and advice is for a target of 25.

1. **Should a new label's pilot end another label's doubt?** Tank A shifts by 3, so (A, steel), (A, brass) and (A, steel) give 29, 31 and 29. They're held, and A is in doubt. Advice for (A, copper) asks for a pilot, and doesn't mention the doubt. That pilot gives 29, and counts, since little is known about copper.
   - Nothing is then in doubt. (A, steel) is ready at 38, ± 0.15 in the result, though it needs 32.
   - Copper keeps the shift. Even after A is reset and piloted with steel, (A, copper) is ready at 26, though it needs 32.
2. **Should a combination be ready when all its own results are held?** Repeat (B, brass) with 28.5, (B, steel) with 23.5 and (A, brass) with 28, twenty times. All twenty for (B, brass) are held, but no label has three in a row. So it's still ready at 39, ± 0.16, and misses by 3. NOTES.md says that a pairing's own bias is spread over its labels, but held results aren't. A process with no factors has no label to doubt, so it's also ready after twenty held results in a row.
3. **Should there be a call to take back a sheet?** A sheet in the wrong units can only be withdrawn a run at a time, and the right one is refused until then. With 20,000 runs and 30 labels, reporting took 0.09 s, and withdrawing took 197 s, newest first. Oldest first is slower still. README.md gives the cost of one withdrawal, but doesn't list this among the slow things.

These stated limits were settled by an earlier ticket, and behave as described:
- **Drift never asks for a pilot.** After 10,000 unmeasured runs, (A, steel) is ready, at ± 2.0 where it was ± 0.14.
- **A saved file has no checksum.** With job 2's 28 changed to 23, it loads, and (A, brass) is ready at 44 where it was 34.
- **Many labels are slow.** With 3,000 lots in 15,000 runs, a sheet of them all took 67 s, and a save and load took 151 s, on a busy machine. Six factors of 160 labels took 15 s for a sheet of 1,500 runs.
