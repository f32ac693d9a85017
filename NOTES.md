# Notes

## Open questions about the spec
None.

## Rules that must always hold
1. The verdicts, doubts and advice that I get never depend on the order in which results were reported or confirmed, or on when the limit was set. Results are judged and applied in run order.
2. Resetting a machine loses nothing that's known about any other machine, material or label.
3. If the results that count can't determine a combination, I'm asked for a pilot run. If they can, I'm not.
4. Every recommended setting is one of my permitted increments, and no other is nearer to the ideal.
5. The estimate, its uncertainty and my advice are the ones that all the results that count together justify. That holds even after a huge result, within README.md's limit.
6. A call that's refused changes nothing.
7. A held result teaches nothing. Every estimate, uncertainty and pilot flag is what I'd get, with no limit, had the held results never been reported.
8. I'm never told that a combination is ready while one of its labels is in doubt.
9. An accepted sheet gives me exactly the record, verdicts, doubts and advice that I'd get by reporting its entries one by one.
10. A sheet never replaces a result that's on record, and never drops a confirmation.
11. A label is in doubt exactly when its last three results since its last reset are all held, passing over pilots that count, in whatever order I reported them.

## Other rules
Advice:
- Needing a pilot comes before being in doubt, and being in doubt comes before out of range.
- A target is out of range when the ideal setting, rounded to nine places, is more than half a step beyond the first or last permitted one. Exactly half a step is in range.
- When two permitted settings are equally near, the lower is recommended.
- A pilot is started and reported like any run, and its combination stays flagged until a result that determines it counts.
- Biases drift with use, and not with time. A machine that stood idle for a year is as well known as when it stopped, unless it's reset.
- Drift widens the uncertainty, and never asks for a pilot by itself.
- Factors don't interact. A bias that only one pairing has is spread over the pairing's labels.

Runs and results:
- Run order is the order in which runs and resets are recorded. Neither can be dated back, so record a reset before the machine's next run.
- A result doesn't wait for those of earlier runs. It's judged at once, and again whenever an earlier one arrives, is withdrawn or is confirmed.
- The setting that a run used needn't be a permitted one.
- Reporting the same result again does nothing, and so does withdrawing from a run that has none. A different result is refused until the first is withdrawn, even if the first is held.
- Resetting a label that no run has had is refused, since it's probably misspelled.
- Names of runs, factors and labels are compared exactly, including case and spaces. A run's name can't be used twice.

Sheets:
- A refused sheet reports nothing, not even the entries before the one that I'm told of.
- A sheet that gives an awaited run two different results is refused at the later entry, as already reported, though neither is then on record.

Held results and doubts:
- A result is held when its surprise, either way, is more than the limit. Exactly the limit counts, and a pilot's result is judged like any other.
- There's no limit until I set one, from 1 to 1e30. It applies to the whole history.
- A confirmed result counts, and shows as confirmed even if it would have counted anyway. Withdrawing it drops the confirmation.
- In deciding doubts, a run that awaits its result is passed over, and a confirmed result isn't held.
- Labels in doubt are listed in the order that runs first had them, and not the order that they fell into doubt.
- Nothing is reset or confirmed for me. A reset changes no earlier run's verdict, and no other label's doubt.
- A saved file is refused if its limit is out of range, or it confirms a run that has no result.
