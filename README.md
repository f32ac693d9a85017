# offsets
Run to run control for a shop where many kinds of job share many machines. You label each run with its factors, and report its setting and, whenever it comes, its result. The package separates the error into a bias for each label, and recommends the next setting with its uncertainty, even for a combination that was never run. If past runs can't determine a combination, it asks for a pilot run. With a limit, it also holds back wild results, and says when a label may have shifted.

Add it to a Stet program with `stet add PATH/TO/THIS/FOLDER shop/offsets`.

```stet
import shop/offsets { Controller, Factor, Increments, Process }

fn main() {
  var controller = Controller(Process {
    factors: [
      Factor { name: "tank", spread: 2.0, drift: 0.02 },
      Factor { name: "metal", spread: 2.0 },
    ],
    gain: 0.5,
    baseline: 5.0,
    baseline_spread: 2.0,
    noise: 0.1,
    increments: Increments { lowest: 10, highest: 60, step: 0.5 },
  })

  controller.start_run("job 1", ["A", "steel"], 40)
  controller.start_run("job 2", ["A", "brass"], 40)
  controller.start_run("job 3", ["B", "steel"], 40)
  controller.report("job 3", 23.5)
  controller.report("job 1", 26.0)
  controller.report("job 2", 28.0)

  // Brass has never been in tank B. This prints "use 39.000000000, ± 0.20 in the result".
  match controller.recommend(["B", "brass"], target: 25.0) {
    :ready(next) =>
      Console.print("use {next.setting}, ± {next.result_uncertainty.to_fixed(2)} in the result")
    :needs_pilot(guess) => Console.print("run a pilot at {guess.setting}")
    :in_doubt(_, labels) => Console.print("check {labels[0].factor} {labels[0].name} first")
    :out_of_range(next) => Console.print("that would take a setting of {next.ideal_setting}")
  }
}
```

demo/main.stet is a longer example, with pilots and a reset. Build it with `stet build demo/main.stet -o tmp/demo`.

## Describing a process
A Kalman filter estimates the biases in this model:

    result = baseline + gain × setting + common bias + one bias for each factor + noise

| Field | What to put there |
|-|-|
| `gain` | How much the result rises when the setting rises by 1. It isn't learned, so take it from an experiment. |
| `baseline` | The result that a setting of 0 would give with no bias. |
| `baseline_spread` | How far off that may be. The error is learned as the common bias. |
| `noise` | The scatter of identical runs, including measurement error. |
| A factor's `spread` | How large the bias of a new or just reset label may be. If in doubt, err on the large side. |
| A factor's `drift` | How far a label's bias moves with each run that has it. With 0, old results count as much as new ones. |
| `increments` | The permitted settings: `lowest`, `lowest + step` and so on, up to `highest`. |

Spreads, drifts, noise and uncertainties are standard deviations, and the uncertainties are only as good as these figures. A `Setting` is an exact decimal with nine places, up to about ±9 billion. Other numbers have to be within ±1e30, and a spread or a drift can be up to 1e9 times the noise.

## Calls
| Call | What it does |
|-|-|
| `recommend(labels, target)` | Returns the first of `:needs_pilot`, `:in_doubt`, `:out_of_range` and `:ready` that applies, each with a setting, the result to expect and their uncertainties. Labels are in the order of the factors. |
| `start_run(name, labels, setting)` | Records the next run, with the setting that was really used. |
| `report(name, measured)` | Reports a result, however late. A run that's never measured holds nothing up. |
| `report_sheet(entries)` | Reports a whole sheet of results, or none of them if one is refused. |
| `withdraw(name)` | Takes back a wrong result, so that it can be reported again. That drops its confirmation too. |
| `set_limit(limit)`, `limit()` | Set and show how surprising a result may be and still count. It's from 1 to 1e30, or `none`, as it is at first. |
| `verdict(name)` | Says whether a run's result is `:awaited`, `:counted`, `:held` or `:confirmed`. The last three have the expected result, its uncertainty and the surprise. It's `none` for an unknown run. |
| `confirm(name)` | Makes a reported result count, however surprising it is. |
| `held_runs()`, `labels_in_doubt()` | List the held runs in run order, and the labels in doubt in the order that they first appeared. |
| `reset(Label { factor, name })` | Forgets one label's bias, as after maintenance. Runs that were already started count as before the reset. |
| `labels()`, `bias(label)`, `common_bias()` | Show how the error is attributed. Runs only determine the differences within a factor, so a single bias stays less certain than a combination. |
| `run(name)`, `events()`, `process()` | Show what has been recorded. |
| `to_json()`, `Controller.from_json(text)` | Save and load everything, including the limit, the confirmations and runs that await results. A file from before there were limits loads with none. |

A mistaken call fails with a `Problem`, such as an unknown run or the wrong number of labels. A refused sheet also says where the problem is.

## Reporting a sheet
A sheet is a list of `Entry` values, each a run's name and its result. It may be empty, be in any order, and name a run more than once. With `Entry` imported, this can replace the three reports in the first example:

```stet
sheet = [
  Entry { name: "job 3", measured: 23.5 },
  Entry { name: "job 1", measured: 26.0 },
  Entry { name: "job 2", measured: 28.0 },
]

controller.report_sheet(sheet) catch refusal { Console.print("{refusal}") }
```

The entries are taken from first to last, by the rules of `report`. So a result that its run already has does nothing. A wild result is accepted and held, so look at `held_runs()` afterwards.

**When you withdraw a result, mend its sheet too,** by correcting or removing the entry. Otherwise sending the sheet again brings the result back, as a single report would, or is refused if the run has a different one by then.

If an entry would be refused, **nothing in the sheet is reported,** so correct it and send the whole sheet again. The call fails with a `RefusedEntry`, which has the first such entry's `place`, counting from 1, and the `problem` that `report` would give. Its message says both, as in "entry 4 of the sheet: run job 1 already has a different result". That other result may be on record, or earlier in the same sheet.

## Wild results and shifted labels
A result's *surprise* is the result minus the expected one, divided by the uncertainty of that, including noise. It's judged in its run's place, by the earlier results that count. If the surprise, either way, is more than the limit, the result is *held*: it stays on record, but teaches nothing. Later results are judged afresh whenever an earlier one arrives, is withdrawn or is confirmed, so a verdict can change.

### Choosing a limit
Start with `controller.set_limit(4.0)`. If the process is described well, its noise is normal, and **it drifts slowly,** by no more than about a fifth of the noise in a run, this is how often a good result is held:

| Limit | 2 | 3 | 4 | 5 |
|-|-|-|-|-|
| One result in about | 22 | 370 | 16,000 | 1,700,000 |

With faster drift, a low limit holds more. A held result may be a real drift that's then not learned, so the next is likelier to be held too. With a drift equal to the noise, a limit of 2 held one good result in 15, and with three times the noise, one in 12, with over 100 in a row. There a limit of 3 held one in 290, and a limit of 4 stayed near the table, at one in 13,000.

A higher limit lets larger mistakes through: up to the limit times the run's uncertainty. The limit applies to the whole history, so you can try one, look at `held_runs()`, and change it again with nothing lost. If a limit of 4 holds many good results, `noise`, a `drift` or a `spread` is probably too small, or `gain` is wrong. With a `noise` of a third of the real scatter, a limit of 4 holds about one result in five.

### When a result is held
Reporting it still succeeds, so look at `verdict(name)` afterwards, or at `held_runs()`. Then check the record, or measure again.
- **If it's wrong,** `withdraw` it, `report` the right one, and mend any sheet that has it. If there's no right one to be had, leave it held, or withdraw it so that it can't count later or add to a doubt.
- **If it's right,** and later runs should learn from it, `confirm` it. A held pilot leaves its combination in need of a pilot until you do, or until another one counts.
- **If it disagrees with a pilot,** check the pilot too. Little is known before a pilot, so a wrong one can count, and the good results after it are then held. Withdraw the pilot's result, and they're judged again.

### When a label is in doubt
A label is in doubt while the last three results of its runs since its last reset are all held. A pilot whose result is counted or confirmed is passed over, like a run that awaits its result, but a held pilot is a held result. Here a run is a pilot if the results that count before it, in run order, don't determine its combination.

Advice for a combination with a label in doubt is `:in_doubt`, unless it needs a pilot. That has the usual recommendation, which knows nothing of the held results, and the labels in doubt. Nothing is reset or confirmed for you, so look at the held runs' surprises.
- **If the label has really shifted,** as when the surprises are alike, `reset` it and run the pilot that's then asked for. The held results stay held, and the other labels keep their estimates.
- **If the results are wrong,** withdraw or correct them.
- **Don't confirm a result to deal with a shift.** That can end the doubt, but it only moves the estimates part of the way, and puts some of the shift on the run's other labels.

A held result counts against all its run's labels. If steel's last three runs were all in a tank that shifted, steel is in doubt too, and resetting the tank doesn't clear it. Nor does the tank's pilot with steel. Steel's next result that counts and isn't a pilot does, as in a tank that's already known.

### Huge results
With no limit, or once it's confirmed, a result counts however large it is. In the first example's process, the advice is what all the results that count justify, for results of **up to ±1e20**. That advice may itself be wild. Since tanks drift, a few hundred good results outweigh a huge one for their own combination, but other combinations can stay out of range.

Results of up to ±1e30 are accepted, but the filter has only about 32 digits, so one beyond ±1e20 can leave the advice wrong, with no warning. **Withdraw it, or set a limit** so that it's held, and don't confirm it. It then leaves no trace.

Wider spreads leave less room. As a measured rule of thumb, rounding can move an expected result by 1e-29 × the largest result × (1 + the widest spread / `noise`)². Keep that well below `noise`.

## Limits to work around
- **Advice that asks for a pilot names no doubts.** Look at `labels_in_doubt()` before you run one.
- **A pilot on a machine that has shifted, before its reset is recorded, puts the shift on the new label.** Withdraw the pilot's result, even if you've since recorded the reset.
- **A reset can't be undone or dated back, and a run's labels and setting can't be corrected.** Record a reset before the machine's next run. When two labels are in doubt, try each with another partner that needs no pilot, before you reset one. If a run was recorded wrongly, withdraw its result, or leave it unreported.
- **Only labels fall into doubt,** so a process with no factors never does. Watch `held_runs()`, or give it a factor with a single label.
- **A sheet can only be withdrawn a run at a time,** which is slow for a large one. Save with `to_json()` first, so that you can load that instead.
- **A wrong `gain` isn't flagged.** With a limit, it has good results held. If the surprises follow the setting, measure the gain again, and make a new controller with it.

## What's proved
The proofs cover which results count, in what order, and how the advice follows from the estimates. **That the estimates and their uncertainties are right is only tested.** Every ideal setting, expected result and surprise below depends on them.

The rules hold for calls that return, and rely on the claims of Stet's own libraries. They're stated in offsets.stet and laws/.
- **Run order.** After every call, what the controller knows is exactly what judging and applying its runs and resets in order would give. Verdicts, doubts and advice depend on nothing but the process, the limit and that record. A report or a confirmation changes only its own run's record. As long as both orders are accepted, it makes no difference:
  - which of two runs is reported first
  - whether you confirm a result, or set the limit, before or after a report, a confirmation, a reset or the start of a run
- **Sheets.** A sheet is accepted exactly when reporting its entries one by one would be. It then gives the same record, and so the same verdicts, doubts and advice. Otherwise its refusal has the place and the problem of the first report that would be refused. A sheet never replaces a result that's on record, and never drops a confirmation. The refusal's message is only tested, and the speed is only measured.
- **Held results.** A result is held exactly when there's a limit, its surprise either way is more than that, and it isn't confirmed. Every estimate, uncertainty, setting and pilot flag is exactly what a controller with no limit gives, if it was never told the held results. `held_runs()` has just the held runs.
- **Doubts.** `labels_in_doubt()` has just the labels whose last three results are all held, among the runs started since the label's last reset, passing over pilots that count. Starting a pilot that's asked for, and reporting it at once, never ends a doubt. A late one can, since the later runs are then judged afresh. A combination with a label in doubt is never `:ready`. Unless it needs a pilot, it's `:in_doubt`, and names just those labels, in the order of the factors. With no limit, nothing is held or in doubt.
- **Pilots.** Here a run is measured if it has a result that counts. A pilot is asked for exactly when the combination's total bias can't be worked out by adding and subtracting multiples or fractions of the measured runs (specs/inference.stet). A label that's reset counts as a new one from then on. That holds for any number of factors, labels and runs. So:
  - A label needs a pilot if it's new, if none of its runs is measured, or if no run that started after its last reset is.
  - A combination that has been measured needs no pilot, until one of its own labels is reset, or the result is withdrawn or comes to be held.
  - If the labels' biases could be off in a way that no measured run would show, that can't affect a combination that gets no pilot. This leaves out:
    - Drift, which only widens the uncertainty. A drifting machine needs no pilot however many runs it has had since its last result, so check `result_uncertainty` too.
    - A wrong `gain`, or a bias that only one pairing of labels has. Neither shows in the uncertainty. Such a pairing can stay `:ready` while all its own results are held, so check `held_runs()` too.
- **Resets.** A reset removes no run or result, and changes no verdict. It leaves the estimates of the common bias and of every other label exactly as they were. A combination without that label keeps its flag, its labels in doubt, its setting, its ideal setting and its expected result. That the uncertainties are kept is only tested.
- **Settings.** A recommended setting is always a permitted one. No other is nearer to the ideal setting, and the lower of two that tie wins. Advice that needs no pilot and isn't in doubt is `:out_of_range` exactly when no permitted setting is within half a step of the ideal one. Both rules go by the ideal setting rounded to nine places. Rounding one that's too large for a `Setting` is only tested.
- **Saving.** Loading never refuses what `to_json` wrote, and gives back the same process, limit, events and confirmations, and so the same verdicts, doubts and advice.
- **Refusals.** A refused `start_run`, `report`, `report_sheet`, `confirm`, `withdraw`, `reset` or `set_limit` changes nothing. Exactly when each is refused is proved too, as it is for `recommend` and for creating a controller. Which `Problem` is given is only tested, except for reports and sheets.
- **Labels.** `labels()` has just the labels that were run, and `bias` has an answer for just those.
- **Panics.** No index in this package is out of range, and none of its integer arithmetic on settings overflows. It has two panics of its own, which are listed next.

## What's checked at run time
- The ideal setting isn't NaN, or `recommend` panics. The limits on a process are meant to rule that out, but that's only tested.
- When the pilot test divides its integers by their greatest common divisor, nothing remains, or the call panics. That divisor comes from the `big` library, which only tests it.

The proofs don't rule out running out of memory, filling a list or a map, or a panic inside a library.

## What's only tested
Nothing is proved about whether the Kalman filter's numbers are the right ones.
- The estimates and uncertainties that `recommend`, `bias` and `common_bias` give, against a model that solves for all the runs at once. The histories are random, with late, withdrawn and missing results and resets. Most are small, and nine have over 200 runs and 16 to 40 labels for each factor. The flags are compared with the model's too.
- The expected results, uncertainties and surprises in the verdicts, against the same model, with wild results, confirmations and limits. The doubts are compared with the model's too.
- The order of `held_runs()`, and that labels are listed in the order that they first appeared.
- That the estimates still agree with that model when the spreads are hundreds of millions of times the noise, including the guess for a pilot.
- That results of up to ±1e20 leave every ideal setting right to within a millionth, or to nine digits if it's huge. That's against a filter with 115 decimal places, on random histories of the first example's process.
- That a reset keeps the other uncertainties, to within a millionth of their size, with spreads of up to 1e9 times the noise. They're rounded anew, so their last digits may change.
- That a simulated plant stays on target, and misses by as much as the uncertainty says. With a slipped decimal point in one result of 500, its typical miss is over 5, and under 0.62 with a limit of 4.
- How often a limit of 2 holds good results, with slow and fast drift. The figures for other limits are only calculated or measured.
- That the most extreme processes that are accepted still give sound answers, and that the wildest results leave every number finite.
- That a file is refused if it's cut short or has a misspelled field. There's no checksum, so a changed number that's still valid is accepted.

## Size and speed
The whole history is kept, at about 650 bytes a run at the peak of a save and load, and loading applies it all again. A result takes time in proportion to the square of the number of labels, and a late one also repeats the runs since its own, and up to twice as many before it. A run with no result costs very little. bench/main.stet measured these times for recommending, starting and reporting one run, with three factors:

| Labels in all | Runs | Prompt results | Up to 50 runs late | Saving and loading |
|-:|-:|-:|-:|-:|
| 30 | 1,000,000 | 0.01 ms | 0.1 ms | 9 s |
| 300 | 20,000 | 0.2 ms | 2.2 ms | 4 s |
| 1,000 | 3,000 | 1.9 ms | 19 ms | 6 s |

tests/sampled.stet times a shop with 1,001 labels that measures one in 50 of its 200,000 runs. Starting them all took 0.2 s, a sheet of their results 2 s, and saving and loading 5 s. `stet test --scripts` runs it, and fails if it's many times slower.

A limit makes little difference to those times. Changing it applies the whole history again, and confirming or withdrawing a result repeats the runs since then, like a late report. Either takes up to a few seconds with the million runs above. `held_runs()` looks at every run, and took 10 to 40 ms there.

A sheet repeats the runs just once, like a single late report for the earliest run that it gives a new result. Entries that are already on record are only looked up, however old they are. These times are for shuffled sheets:

| Labels in all | Runs | A sheet of every run | Loading | A sheet of the last 10 | Those 10, one by one |
|-:|-:|-:|-:|-:|-:|
| 30 | 20,000 | 0.12 s | 0.17 s | 0.06 ms | 0.23 ms |
| 30 | 1,000,000 | 4.1 s | 7.0 s | 0.06 ms | 0.24 ms |
| 300 | 20,000 | 1.7 s | 3.3 s | 1.4 ms | 5.4 ms |

Three things are much slower:
- **A large backlog that's reported one by one.** With 20,000 waiting runs and 30 labels, that takes minutes. To catch up, or to import old records, give all the results to `report_sheet` in one call, which took 0.1 s.
- **Ever more labels,** as when each lot of material is one. No label is ever dropped, and memory grows with the square of their number too. With 3,000 labels and 15,000 results, it peaked at about 1 GB, and loading took up to four minutes.
- **Many factors with many labels.** The exact pilot test is slow until the runs have connected the labels. Six factors of 100 labels each, combined at random, averaged 5 ms over their first 700 runs, or 60 ms with late results. With 160 labels each and late results, 1,500 runs took over three minutes.
