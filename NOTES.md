# Notes

## Open questions about the spec
None.

## Rules that must always hold
1. The verdicts, doubts and advice that I get never depend on the order in which results were reported or confirmed, or on when the limit was set. Results are judged and applied in run order.
2. Resetting a machine loses nothing that's known about any other machine, material or label.
3. If the results that count can't determine a combination, I'm asked for a pilot run. If they can, I'm not.
4. Every recommended setting is one of my permitted increments, and no other is nearer to the ideal.
5. Every estimate, its uncertainty and my advice are the ones that all the results that count together justify, even after a huge result, within README.md's limit. A held result teaches nothing: the estimates, uncertainties and pilot flags are what I'd get, with no limit, had it never been reported.
6. A call that's refused changes nothing.
7. A label is in doubt exactly when its last three results since its last reset are all held, passing over pilots that count. I'm never told that a combination with such a label is ready.
8. An accepted sheet gives me exactly the record, verdicts, doubts and advice that I'd get by reporting its entries one by one. It never replaces a result that's on record, and never drops a confirmation.

## Other rules
- Run order is the order in which runs and resets are recorded.
- Biases drift with use, and not with time. A machine that stood idle for a year is as well known as when it stopped, unless it's reset.
- The setting that a run used needn't be a permitted one.
- Names of runs, factors and labels are compared exactly, including case and spaces. A run's name can't be used twice.
- Withdrawing from a run that has no result does nothing.
- A confirmed result shows as confirmed, even if it would have counted anyway.
- Resetting a label that no run has had is refused, since it's probably misspelled.
- A saved file is refused if its limit is out of range, or it confirms a run that has no result.
