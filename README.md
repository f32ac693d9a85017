# offsets
This package tells you what setting to use for the next job, in a shop where many kinds of job share many machines. Each machine and each material misses the target a little differently, and the package learns by how much from the results that you measure.

You describe the process by its *factors*, such as the tank and the metal. Each run has one *label* for each factor, such as tank A and steel. The package splits the error into a bias for each label, so it can recommend a setting even for a combination that was never run. If past runs can't determine a combination, it asks for a *pilot*, which is a trial run that you record like any other. It can also hold back wild results, and tell you when a label may have shifted.

## Getting a setting
The package is a library for Stet programs. In the folder above this one, which is taken to be named offsets, create a program and add the package to it:

```sh
stet new plating tool empty
cd plating
stet add ../offsets shop/offsets
```

Replace src/main.stet with the program below. Its setting is the minutes that a part spends in a plating tank, and its result is the coating's thickness. It records three jobs, reports their results in any order, and asks how to get a thickness of 25 in a fourth.

```stet
import shop/offsets { Controller, Factor, Increments, Process }

fn main() {
  var controller = Controller(Process {
    factors: [
      Factor { name: "tank", spread: 2.0, drift: 0.02 },
      Factor { name: "metal", spread: 2.0 },
    ],
    gain: 0.5,
    baseline: 5.0,
    baseline_spread: 2.0,
    noise: 0.1,
    increments: Increments { lowest: 10, highest: 60, step: 0.5 },
  })

  controller.start_run("job 1", ["A", "steel"], 40)
  controller.start_run("job 2", ["A", "brass"], 40)
  controller.start_run("job 3", ["B", "steel"], 40)
  controller.report("job 3", 23.5)
  controller.report("job 1", 26.0)
  controller.report("job 2", 28.0)

  // Brass has never been in tank B.
  match controller.recommend(["B", "brass"], target: 25.0) {
    :ready(next) =>
      Console.print("use {next.setting}, ± {next.result_uncertainty.to_fixed(2)} in the result")
    :needs_pilot(guess) => Console.print("run a pilot at {guess.setting}")
    :in_doubt(_, labels) => Console.print("check {labels[0].factor} {labels[0].name} first")
    :out_of_range(next) => Console.print("that would take a setting of {next.ideal_setting}")
  }
}
```

`stet run src/main.stet` then prints:

```text
use 39.000000000, ± 0.20 in the result
```

For each later job, call `recommend`, then `start_run` with the setting that you used, and `report` when the result comes. For a longer example, with pilots and a reset, run `stet run demo/main.stet` in this folder.

## What's proved and what's only tested
The proofs cover which results count, in what order, and how the advice follows from the estimates. **That the estimates and their uncertainties are right is only tested,** and every ideal setting, expected result and surprise depends on them.

These rules are proved for calls that return, and rely on the claims of Stet's own libraries. offsets.stet and laws/ state them exactly.
- **Run order.** Verdicts, doubts and advice depend only on the process, the limit, and the runs and resets on record, which are judged and applied in run order. If the calls are accepted, it doesn't matter which run is reported first, or when a result is confirmed or the limit is set.
- **Pilots.** A pilot is asked for exactly when the combination's total bias can't be worked out by adding and subtracting multiples or fractions of the runs whose results count. A label that's reset is a new one from then on.
- **Settings.** A recommended setting is the permitted one that's nearest to the ideal, and the lower of two that tie. If there's no pilot or doubt, it's `:out_of_range` exactly when that's more than half a step away. Both rules go by the ideal setting rounded to nine places.
- **Resets.** A reset removes no result, and changes no verdict and no other estimate. Advice for a combination without that label stays the same, apart from its uncertainties.
- **Held results.** A result is held exactly when its surprise either way is more than the limit, and it isn't confirmed. Every estimate, uncertainty, setting and pilot flag is then what it would be with no limit, had the held results never been reported.
- **Doubts.** A label is in doubt exactly when its last three results since its last reset are all held, passing over pilots that count. A combination that has it is never `:ready`. A pilot that's asked for and reported at once never ends a doubt.
- **Sheets.** A sheet gives the same record as its entries would one by one, or else is refused for the same entry and problem. It never replaces a result, or drops a confirmation.
- **Saving.** Loading accepts what `to_json` wrote, and gives the same verdicts, doubts and advice.
- **Refusals.** A refused call changes nothing, and its claims say exactly when it's refused.
- **Panics.** No index is out of range, and no integer arithmetic on settings overflows. That doesn't rule out running out of memory, filling a list or a map, or a panic inside a library.

Two rules are checked on every call that needs them, which panics if one fails: the ideal setting isn't NaN, and the pilot test's divisions by a common divisor leave no remainder.

These are only tested:
- The estimates, uncertainties and surprises agree with a slow model on random histories, even with spreads that are hundreds of millions of times the noise.
- After results of up to ±1e20 in the example's process, each ideal setting is right to a millionth, or to nine digits if it's huge. The most extreme processes and results leave every number finite.
- A reset keeps the other uncertainties, to within a millionth of their size.
- A simulated plant stays on target, and misses by as much as the uncertainty says.
- A limit of 2 holds good results as often as "Choosing a limit" says. The figures for other limits are only calculated or measured, as are the times.
- The messages, the order of the lists, the rounding of an ideal setting that's too large for a `Setting`, and the refusal of a damaged file are right. So is the `Problem` that a call gives, though for reports and sheets that's proved.

## Limits, and what to do about them
The sections after this one explain held results, doubts and sheets.

### What the advice can miss
- **A bias that only one pairing of labels has isn't flagged,** and doesn't show in the uncertainty. The package assumes that factors don't interact, and spreads such a bias over the pairing's labels. The pairing can stay `:ready` while all its own results are held, so check `held_runs()` too.
- **A wrong `gain` isn't flagged,** and doesn't show in the uncertainty either. With a limit, it has good results held. If the surprises follow the setting, measure the gain again, and make a new controller with it.
- **Drift never asks for a pilot,** however many runs a machine has had since its last result. It only widens the uncertainty, so check `result_uncertainty` too.
- **Only labels fall into doubt,** so a process with no factors never does. Watch `held_runs()`, or give it a factor with a single label.
- **Advice that asks for a pilot names no doubts.** Look at `labels_in_doubt()` before you run one.
- **A pilot that's reported late can end a doubt,** since the later runs are then judged afresh. Report it before you start another run.
- **A pilot on a machine that has shifted, before its reset is recorded, puts the shift on the new label.** Withdraw the pilot's result, even if you've since recorded the reset.

### Mending the record
- **A reset can't be undone or dated back, and a run's labels and setting can't be corrected.** Record a reset before the machine's next run. When two labels are in doubt, try each with another partner that needs no pilot, before you reset one. If a run was recorded wrongly, withdraw its result, or leave it unreported.
- **A sheet can only be withdrawn a run at a time,** which is slow for a large one. Save with `to_json()` first, so that you can load that instead.
- **Sending a sheet again brings back a withdrawn result,** as a single report would, or is refused if the run has a different one by then. When you withdraw a result, mend its sheet too, by correcting or removing the entry.
- **A saved file has no checksum.** One that's cut short or has a misspelled field is refused, but a changed number that's still valid is accepted.

### Large numbers
- **Numbers have ranges.** A `Setting` is an exact decimal with nine places, up to about ±9 billion. Other numbers have to be within ±1e30, and a spread or a drift can be up to 1e9 times the noise.
- **A huge result that counts can leave the advice wild.** With no limit, or once it's confirmed, a result counts however large it is. In the first example's process, the advice is what all the results that count justify, for results of up to ±1e20. Since tanks drift, a few hundred good results outweigh a huge one for their own combination, but other combinations can stay out of range until it's withdrawn or held.
- **A result beyond ±1e20 can leave the advice wrong, with no warning,** since the filter has only about 32 digits. Withdraw it, or set a limit so that it's held, and don't confirm it. It then leaves no trace.
- **Wider spreads leave less room for huge results.** As a measured rule of thumb, rounding can move an expected result by 1e-29 × the largest result × (1 + the widest spread / `noise`)². Keep that well below `noise`.

### What's slow or large
The whole history is kept, at about 650 bytes a run at the peak of a save and load. "Size and speed" gives the usual times, and three things are much slower:
- **A large backlog that's reported one by one.** With 20,000 waiting runs and 30 labels, that takes minutes. To catch up, or to import old records, give all the results to `report_sheet` in one call, which took 0.1 s.
- **Ever more labels,** as when each lot of material is one. No label is ever dropped, and memory grows with the square of their number too. With 3,000 labels and 15,000 results, it peaked at about 1 GB, and loading took up to four minutes.
- **Many factors with many labels.** The exact pilot test is slow until the runs have connected the labels. Six factors of 100 labels each, combined at random, averaged 5 ms over their first 700 runs, or 60 ms with late results. With 160 labels each and late results, 1,500 runs took over three minutes.

## Describing a process
A Kalman filter estimates the biases in this model:

    result = baseline + gain × setting + common bias + one bias for each factor + noise

| Field | What to put there |
|-|-|
| `gain` | How much the result rises when the setting rises by 1. It isn't learned, so take it from an experiment. |
| `baseline` | The result that a setting of 0 would give with no bias. |
| `baseline_spread` | How far off that may be. The error is learned as the common bias. |
| `noise` | The scatter of identical runs, including measurement error. |
| A factor's `spread` | How large the bias of a new or just reset label may be. If in doubt, err on the large side. |
| A factor's `drift` | How far a label's bias moves with each run that has it. With 0, old results count as much as new ones. |
| `increments` | The permitted settings: `lowest`, `lowest + step` and so on, up to `highest`. |

Spreads, drifts, noise and uncertainties are standard deviations, and the uncertainties are only as good as these figures.

## Calls
| Call | What it does |
|-|-|
| `recommend(labels, target)` | Returns the first of `:needs_pilot`, `:in_doubt`, `:out_of_range` and `:ready` that applies, each with a setting, the result to expect and their uncertainties. Labels are in the order of the factors. A target is out of range if the ideal setting is more than half a step beyond the permitted ones. |
| `start_run(name, labels, setting)` | Records the next run, with the setting that was really used. |
| `report(name, measured)` | Reports a result, however late. A run that's never measured holds nothing up. The same result again does nothing, and a different one is refused until the first is withdrawn, even if that's held. |
| `report_sheet(entries)` | Reports a whole sheet of results, or none of them if one is refused. |
| `withdraw(name)` | Takes back a wrong result, so that it can be reported again. That drops its confirmation too. |
| `set_limit(limit)`, `limit()` | Set and show how surprising a result may be and still count. It's from 1 to 1e30, or `none`, as it is at first. |
| `verdict(name)` | Says whether a run's result is `:awaited`, `:counted`, `:held` or `:confirmed`. The last three have the expected result, its uncertainty and the surprise. It's `none` for an unknown run. |
| `confirm(name)` | Makes a reported result count, however surprising it is. |
| `held_runs()`, `labels_in_doubt()` | List the held runs in run order, and the labels in doubt in the order that they first appeared. |
| `reset(Label { factor, name })` | Forgets one label's bias, as after maintenance. Runs that were already started count as before the reset. |
| `labels()`, `bias(label)`, `common_bias()` | Show how the error is attributed. Runs only determine the differences within a factor, so a single bias stays less certain than a combination. |
| `run(name)`, `events()`, `process()` | Show what has been recorded. |
| `to_json()`, `Controller.from_json(text)` | Save and load everything, including the limit, the confirmations and runs that await results. A file from before there were limits loads with none. |

A mistaken call fails with a `Problem`, such as an unknown run or the wrong number of labels. A refused sheet also says where the problem is.

## Reporting a sheet
A sheet is a list of `Entry` values, each a run's name and its result. It may be empty, be in any order, and name a run more than once. With `Entry` imported, this can replace the three reports in the first example:

```stet
sheet = [
  Entry { name: "job 3", measured: 23.5 },
  Entry { name: "job 1", measured: 26.0 },
  Entry { name: "job 2", measured: 28.0 },
]

controller.report_sheet(sheet) catch refusal { Console.print("{refusal}") }
```

The entries are taken from first to last, by the rules of `report`. So a result that its run already has does nothing. A wild result is accepted and held, so look at `held_runs()` afterwards.

If an entry would be refused, **nothing in the sheet is reported,** so correct it and send the whole sheet again. The call fails with a `RefusedEntry`, which has the first such entry's `place`, counting from 1, and the `problem` that `report` would give. Its message says both, as in "entry 4 of the sheet: run job 1 already has a different result". That other result may be on record, or earlier in the same sheet.

## Wild results and shifted labels
A result's *surprise* is the result minus the expected one, divided by the uncertainty of that, including noise. It's judged in its run's place, by the earlier results that count. If the surprise, either way, is more than the limit, the result is *held*: it stays on record, but teaches nothing. Later results are judged afresh whenever an earlier one arrives, is withdrawn or is confirmed, so a verdict can change.

### Choosing a limit
Start with `controller.set_limit(4.0)`. If the process is described well, its noise is normal, and **it drifts slowly,** by no more than about a fifth of the noise in a run, this is how often a good result is held:

| Limit | 2 | 3 | 4 | 5 |
|-|-|-|-|-|
| One result in about | 22 | 370 | 16,000 | 1,700,000 |

With faster drift, a low limit holds more. A held result may be a real drift that's then not learned, so the next is likelier to be held too. With a drift equal to the noise, a limit of 2 held one good result in 15, and with three times the noise, one in 12, with over 100 in a row. There a limit of 3 held one in 290, and a limit of 4 stayed near the table, at one in 13,000.

A higher limit lets larger mistakes through: up to the limit times the run's uncertainty. The limit applies to the whole history, so you can try one, look at `held_runs()`, and change it again with nothing lost. If a limit of 4 holds many good results, `noise`, a `drift` or a `spread` is probably too small, or `gain` is wrong. With a `noise` of a third of the real scatter, a limit of 4 holds about one result in five.

### When a result is held
Reporting it still succeeds, so look at `verdict(name)` afterwards, or at `held_runs()`. Then check the record, or measure again.
- **If it's wrong,** `withdraw` it, `report` the right one, and mend any sheet that has it. If there's no right one to be had, leave it held, or withdraw it so that it can't count later or add to a doubt.
- **If it's right,** and later runs should learn from it, `confirm` it. A held pilot leaves its combination in need of a pilot until you do, or until another one counts.
- **If it disagrees with a pilot,** check the pilot too. Little is known before a pilot, so a wrong one can count, and the good results after it are then held. Withdraw the pilot's result, and they're judged again.

### When a label is in doubt
A label is in doubt while the last three results of its runs since its last reset are all held. A pilot whose result is counted or confirmed is passed over, like a run that awaits its result, but a held pilot is a held result. Here a run is a pilot if the results that count before it, in run order, don't determine its combination.

Advice for a combination with a label in doubt is `:in_doubt`, unless it needs a pilot. That has the usual recommendation, which knows nothing of the held results, and the labels in doubt. Nothing is reset or confirmed for you, so look at the held runs' surprises.
- **If the label has really shifted,** as when the surprises are alike, `reset` it and run the pilot that's then asked for. The held results stay held, and the other labels keep their estimates.
- **If the results are wrong,** withdraw or correct them.
- **Don't confirm a result to deal with a shift.** That can end the doubt, but it only moves the estimates part of the way, and puts some of the shift on the run's other labels.

A held result counts against all its run's labels. If steel's last three runs were all in a tank that shifted, steel is in doubt too, and resetting the tank doesn't clear it. Nor does the tank's pilot with steel. Steel's next result that counts and isn't a pilot does, as in a tank that's already known.

## Size and speed
Loading applies the whole history again. A result takes time in proportion to the square of the number of labels, and a late one also repeats the runs since its own, and up to twice as many before it. A run with no result costs very little. bench/main.stet measured these times for recommending, starting and reporting one run, with three factors:

| Labels in all | Runs | Prompt results | Up to 50 runs late | Saving and loading |
|-:|-:|-:|-:|-:|
| 30 | 1,000,000 | 0.01 ms | 0.1 ms | 9 s |
| 300 | 20,000 | 0.2 ms | 2.2 ms | 4 s |
| 1,000 | 3,000 | 1.9 ms | 19 ms | 6 s |

tests/sampled.stet times a shop with 1,001 labels that measures one in 50 of its 200,000 runs. Starting them all took 0.2 s, a sheet of their results 2 s, and saving and loading 5 s. `stet test --scripts` runs it, and fails if it's many times slower.

A limit makes little difference to those times. Changing it applies the whole history again, and confirming or withdrawing a result repeats the runs since then, like a late report. Either takes up to a few seconds with the million runs above. `held_runs()` looks at every run, and took 10 to 40 ms there.

A sheet repeats the runs just once, like a single late report for the earliest run that it gives a new result. Entries that are already on record are only looked up, however old they are. These times are for shuffled sheets:

| Labels in all | Runs | A sheet of every run | Loading | A sheet of the last 10 | Those 10, one by one |
|-:|-:|-:|-:|-:|-:|
| 30 | 20,000 | 0.12 s | 0.17 s | 0.06 ms | 0.23 ms |
| 30 | 1,000,000 | 4.1 s | 7.0 s | 0.06 ms | 0.24 ms |
| 300 | 20,000 | 1.7 s | 3.3 s | 1.4 ms | 5.4 ms |

## Where things are
| Place | What's there |
|-|-|
| offsets.stet | Every public call, with its claims. Its parts recording.stet and saving.stet check what's recorded and what's loaded. |
| history.stet | The events in run order, and their replay after a change. verdicts.stet decides which results are held, and doubts.stet tracks the doubts. |
| knowledge.stet | What's known at one point in the history. estimator.stet is the Kalman filter, precise.stet is its arithmetic, and blind_spots.stet is the exact pilot test. |
| process.stet, increments.stet | The description of a process, and the choice of a permitted setting. |
| laws/, specs/, proofs/ | None of this runs. laws/ has the laws about several calls, which proved.stet gathers. specs/ has definitions for claims, and others come last in their own files. proofs/ has lemmas. |
| tests/, test/ | tests/ has the tests of the whole package, by topic, and a module's own are beside it. test/ is where Stet looks for scripts, and has the one that checks speed. |
| demo/, bench/, saved/ | The longer example, the benchmark, and Stet's record of the saved format. |

The public calls take a list of labels' names as `labels`. Inside the package that's `label_names`, and `labels` are `Label` values. To check a change, run `stet prove --thorough` and `stet test --thorough --scripts`.
