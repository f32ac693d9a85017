# Notes

## Open questions about the spec
- **Should a result wait for the results of earlier runs?** Here it doesn't. It counts as soon as it's reported, and when an earlier one arrives, the later ones are applied again after it. Waiting would let one lost measurement stop all learning.
- **Is run order the order in which runs are recorded?** Here it is, and the same goes for resets. Neither can be dated back, so record a reset before the machine's next run.
- **Do biases drift with time or with use?** The spec has no clock, so here they drift with use. A machine that stood idle for a year is as well known as when it stopped, unless it's reset.
- **Do factors interact?** Here their biases add up, which is what lets a new combination be inferred. A bias that only one pairing has is spread over the pairing's labels.
- **Should enough drift ask for a pilot?** Here it never does. A machine with a drift of 0.5 and noise of 0.1 is still ready after 1,000 unmeasured runs, at ± 16. The alternative is a limit on the uncertainty that the user sets.
- **Should a wild result be held back?** Here every result counts until it's withdrawn. On that machine, 5.1 typed for 51 moves the next setting from 49 to 94.9, and it's ready. The alternative is to refuse a result that's many deviations off until it's confirmed.
- **Will results come by the thousand?** Here each report applies the later runs again, so a backlog takes time in proportion to its square. The alternative is a call that reports many results and applies them once.
- **Will labels keep coming, as lots do?** Here none is ever dropped, and a few thousand make loading take minutes. The alternative is a call that retires a label.
- **Will a shop have six factors with over 100 labels each?** Here the pilot test is exact, and the first 1,500 runs of such a shop can take minutes in all. The alternative is a faster test with a tiny chance of a wrong flag, which would lose its proof.
- **Should a saved file have a checksum?** Here it doesn't, so it can be corrected by hand, but a damaged digit loads unnoticed.

## Rules that must always hold
1. The advice I get depends on which results have been reported, and never on the order that they came in. They're applied in run order.
2. Resetting a machine loses nothing that's known about any other machine, material or label.
3. If the measured runs can't determine a combination, I'm asked for a pilot run. If they can, I'm not.
4. Every recommended setting is one of my permitted increments, and no other is nearer to the ideal.
5. The estimate and its uncertainty are the ones that all my results together justify.
6. A call that's refused changes nothing.

## Other rules
- A combination that's both undetermined and out of range is flagged for a pilot.
- A target is out of range when the ideal setting, rounded to nine places, is more than half a step beyond the first or last permitted one. Exactly half a step is in range.
- When two permitted settings are equally near, the lower is recommended.
- A pilot is an ordinary run, and its combination stays flagged until a result that determines it is reported.
- Drift widens the uncertainty, and never asks for a pilot by itself.
- The setting that a run used needn't be a permitted one.
- Reporting the same result again does nothing, and so does withdrawing from a run that has none. A different result is refused until the first is withdrawn.
- No result is rejected as an outlier.
- Resetting a label that no run has had is refused, since it's probably misspelled.
- Names of runs, factors and labels are compared exactly, including case and spaces. A run's name can't be used twice.
