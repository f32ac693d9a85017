# Reviews

## 2027-01-08, at 78dc075
**No bug found.**

### What was tried
All of it went through a separate program that imports the package, which isn't committed.
- 4,000 random histories, against an independent model with 200 digits and an exact pilot test. They had 0 to 5 factors, spreads from 1e-25 to nearly 1e9 times the noise, resets, limits, confirmations, withdrawals, reloads, and sheets with repeats and bad entries. Every setting, flag, verdict, doubt and refusal agreed, and every estimate was within 1e-9 of its uncertainty.
- Twelve histories of 200,000 runs, with wide spreads, and with labels that are crossed or always go together. No estimate was off by more than 0.00003 of its uncertainty.
- Ties between settings, targets at and just beyond half a step outside, and the widest range of settings.
- Names that are empty, 1 MB long, or hold a NUL or a whole saved file, and results such as -0, 5e-324 and ±1e30. They all save and load unchanged.
- A saved file that's cut at each byte, doubled, or has a misspelled field, a repeated one or an impossible history. Each is refused.
- Sheets of 20,000 to a million runs, in order, reversed and shuffled. Each took less than a save and load. A sheet of the last 10 took about 0.1 ms at every size, and a sheet of one took as long as `report`.

### For the owner to decide
These follow the rules as written, but could hurt a user. Those with tanks start from the README's first example, with a limit of 4. Runs use a setting of 40, and advice is for a target of 25.

1. **Should a new label's pilot end another label's doubt?** Tank A shifts by 3, so (A, steel), (A, brass) and (A, steel) give 29, 31 and 29. They're held, and A is in doubt. Advice for (A, copper) asks for a pilot, and doesn't mention the doubt. That pilot gives 29, and counts, since little is known about copper.
   - Nothing is then in doubt. (A, steel) is ready at 38, ± 0.15 in the result, though it needs 32.
   - Copper keeps the shift. Even after A is reset and piloted with steel, (A, copper) is ready at 26, though it needs 32.
2. **Should a combination be ready when all its own results are held?** Repeat (B, brass) with 28.5, (B, steel) with 23.5 and (A, brass) with 28, twenty times. All twenty for (B, brass) are held, but no label has three in a row. So it's still ready at 39, ± 0.16, and misses by 3. NOTES.md says that a pairing's own bias is spread over its labels, but held results aren't. A process with no factors has no label to doubt, so it's also ready after twenty held results in a row.
3. **Should there be a call to take back a sheet?** A sheet in the wrong units can only be withdrawn a run at a time, and the right one is refused until then. With 20,000 runs and 30 labels, reporting took 0.09 s, and withdrawing took 197 s, newest first. Oldest first is slower still. README.md gives the cost of one withdrawal, but doesn't list this among the slow things.

These stated limits were settled by an earlier ticket, and behave as described:
- **Drift never asks for a pilot.** After 10,000 unmeasured runs, (A, steel) is ready, at ± 2.0 where it was ± 0.14.
- **A saved file has no checksum.** With job 2's 28 changed to 23, it loads, and (A, brass) is ready at 44 where it was 34.
- **Many labels are slow.** With 3,000 lots in 15,000 runs, a sheet of them all took 67 s, and a save and load took 151 s, on a busy machine. Six factors of 160 labels took 15 s for a sheet of 1,500 runs.

## 2027-01-08, a second review, at bebdd2b
**Three bugs found.** All of it went through a separate program that imports the package, which isn't committed. Cases with tanks start from the README's first example. Runs use a setting of 40, and advice is for a target of 25, unless a case says otherwise.

### Bugs, worst first
1. **A shop that measures only a sample of its runs takes minutes to load, where seconds would do.**
   - Input: the first example's process, but with the factors machine (spread 2, drift 0.02), material (spread 2) and product (spread 2). Run n, from 0 to 199,999, has the labels n % 19, n % 29 and n % 953, which makes 1,001 labels. One sheet gives every 50th run a result of 25. Set a limit of 4, and save and load.
   - Right answer: a few seconds. Setting the limit applies that same whole history again, and took 1.8 s. The sheet took 2.0 s, and saving took 0.1 s. README.md charges the square of the number of labels to a result, and only 4,000 of these runs have one.
   - What it did: `from_json` took 167 s, and then gave the same advice. Starting the runs took 178 s, before any had a result, so importing old records as README.md advises is just as slow.
2. **One huge result that counts leaves the advice wrong for good, even as `:ready`.**
   - Input: with no limit, as at first, job 4 is (A, steel) with 1e17. Then 500 more runs of (A, steel) each give 26.
   - Right answer: (A, steel) is ready at 38, by rule 5 in NOTES.md. Tank A drifts, so by then the good results have outweighed job 4. An independent filter with 120 digits gives an ideal setting of 38.0 for every value below, and results up to 1e30 are accepted.
   - What it did: it's ready at 34, and expects 25.00 ± 0.11, where the result would be 23. With 1e16 it's ready at 37.5. With 1e18, 1e20 or 1e30, such as a gauge might send for "no reading", it's out of range at 10. The ideal setting for 1e20 is -4056.
   - It's the same after 20,000 good results, and after saving and loading. Withdrawing job 4 or setting a limit of 4 mends it. With 1e15 or less, the setting was right.
3. **A process that drifts fast has more good results held than README.md's table says.**
   - Input: a new controller with the first example's process, but a tank drift of 0.3, and a limit of 2. There are 200,000 runs of (A, steel), drawn from exactly that model, with normal drift and noise.
   - Right answer: about one result in 22 is held, by "Choosing a limit", which asks only that the process is described well and its noise is normal.
   - What it did: one in 11 or 12 was held, for each of five seeds, and up to 1,482 in a row. With a limit of 3 it was one in about 290, where the table has 370. In a like shop with two tanks and two metals, the table was about right for a drift of 0 or 0.02, and for the advised limit of 4 at every drift tried. The rule for holding is the owner's, so it may be the table that's wrong.

### What else was tried
- 80 histories of 60,000 runs, with spreads and drifts at and around 1,000 times the noise, where the filter changes its precision. Against a model with 60 digits, every bias and ideal setting was within 1e-7 of its uncertainty, and the uncertainties agreed.
- Twelve shops of 64,000 runs, with 3 to 5 factors, and resets so frequent that the labels never stay connected. The time for a run didn't grow with the history. Nor did 300 labels become much slower when most of them had long been idle.
- Saved files as another tool might leave them: reordered, indented, with CR LF or a byte order mark, or with a setting as `4e1` or `"40"`. Each loads unchanged. UTF-16, broken UTF-8, a tenth decimal place, 1e999999999, "NaN" and a million open brackets are each refused at once.
- The README's example with its sheet, the demo, and `stet release` in a copy. All work.

### For the owner to decide
These follow the rules as written, but could hurt a user. The limit is 4, except where it says otherwise.

1. **Should sending a sheet again bring back a withdrawn result?** README.md says that a sheet can safely be sent again. Jobs 4 and 5 are (C, steel), and a sheet gives them 32, which is a slip, and 23. Job 4 is withdrawn, as README.md advises, and (C, steel) is ready at 44. The same sheet is then accepted again. Job 4 counts, job 5 is held, and (C, steel) is ready at 26.
2. **Should a reset be something that can be taken back?** Steel shifts by 3, so three runs of (A, steel) give 29, and both A and steel are in doubt. The user suspects A, resets it, and pilots it with steel, which gives 29. Nothing is then in doubt. (B, steel) is ready at 43, though it needs 37, and (A, brass) is ready at 28, though it needs 34. No call undoes a reset, or corrects a run's labels or setting.
3. **Should a reset that's recorded late be dated back?** NOTES.md says that it can't be. A is serviced and shifts by 3, and (A, copper) gives 29 before the reset is recorded. After the reset and a pilot with steel, (B, copper) is ready at 37, though it needs 43, and nothing is held. Withdrawing the copper result brings back the need for a pilot, but README.md doesn't say to.
4. **Should a wrong `gain` be flagged when there's no limit?** README.md names this gap. With a real gain of 0.6 for the stated 0.5, (A, steel) is run as advised, for targets of 33 and 17 in turn. After 40 runs it's still ready, at ± 0.11, and misses by 1.7 or 1.8 each time. With a limit of 4, it's in doubt after three runs.
