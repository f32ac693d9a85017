# offsets
Run to run control for a shop where many kinds of job share many machines. You label each run with its factors, and report its setting and, whenever it comes, its result. The package separates the error into a bias for each label, and recommends the next setting with its uncertainty, even for a combination that was never run. If past runs can't determine a combination, it asks for a pilot run.

Add it to a Stet program with `stet add PATH/TO/THIS/FOLDER shop/offsets`.

```stet
import shop/offsets { Controller, Factor, Increments, Process }

fn main() {
  var controller = Controller(Process {
    factors: [
      Factor { name: "tank", spread: 2.0, drift: 0.02 },
      Factor { name: "metal", spread: 2.0 },
    ],
    gain: 0.5,
    baseline: 5.0,
    baseline_spread: 2.0,
    noise: 0.1,
    increments: Increments { lowest: 10, highest: 60, step: 0.5 },
  })

  controller.start_run("job 1", ["A", "steel"], 40)
  controller.start_run("job 2", ["A", "brass"], 40)
  controller.start_run("job 3", ["B", "steel"], 40)
  controller.report("job 3", 23.5)
  controller.report("job 1", 26.0)
  controller.report("job 2", 28.0)

  // Brass has never been in tank B. This prints "use 39.000000000, ± 0.20 in the result".
  match controller.recommend(["B", "brass"], target: 25.0) {
    :ready(next) =>
      Console.print("use {next.setting}, ± {next.result_uncertainty.to_fixed(2)} in the result")
    :needs_pilot(guess) => Console.print("run a pilot at {guess.setting}")
    :in_doubt(_, labels) => Console.print("check {labels[0].factor} {labels[0].name} first")
    :out_of_range(next) => Console.print("that would take a setting of {next.ideal_setting}")
  }
}
```

demo/main.stet is a longer example, with pilots and a reset. Build it with `stet build demo/main.stet -o tmp/demo`.

## Describing a process
A Kalman filter estimates the biases in this model:

    result = baseline + gain × setting + common bias + one bias for each factor + noise

| Field | What to put there |
|-|-|
| `gain` | How much the result rises when the setting rises by 1. It isn't learned, so take it from an experiment. |
| `baseline` | The result that a setting of 0 would give with no bias. |
| `baseline_spread` | How far off that may be. The error is learned as the common bias. |
| `noise` | The scatter of identical runs, including measurement error. |
| A factor's `spread` | How large the bias of a new or just reset label may be. If in doubt, err on the large side. |
| A factor's `drift` | How far a label's bias moves with each run that has it. With 0, old results count as much as new ones. |
| `increments` | The permitted settings: `lowest`, `lowest + step` and so on, up to `highest`. |

Spreads, drifts, noise and uncertainties are standard deviations, and the uncertainties are only as good as these figures. A `Setting` is an exact decimal with nine places, up to about ±9 billion. Other numbers have to be within ±1e30, and a spread or a drift can be up to 1e9 times the noise.

## Calls
| Call | What it does |
|-|-|
| `recommend(labels, target)` | Returns `:ready`, `:needs_pilot` or `:out_of_range`, each with a setting, the result to expect and their uncertainties. Labels are in the order of the factors. |
| `start_run(name, labels, setting)` | Records the next run, with the setting that was really used. |
| `report(name, measured)` | Reports a result, however late. A run that's never measured holds nothing up. |
| `withdraw(name)` | Takes back a wrong result, so that it can be reported again. |
| `reset(Label { factor, name })` | Forgets one label's bias, as after maintenance. Runs that were already started count as before the reset. |
| `labels()`, `bias(label)`, `common_bias()` | Show how the error is attributed. Runs only determine the differences within a factor, so a single bias stays less certain than a combination. |
| `run(name)`, `events()`, `process()` | Show what has been recorded. |
| `to_json()`, `Controller.from_json(text)` | Save and load everything, including runs that await results. |

A mistaken call fails with a `Problem`, such as an unknown run or the wrong number of labels.

## What's proved
These hold for calls that return, and rely on the claims of Stet's own libraries. They're stated in offsets.stet, proved.stet and pilots.stet.
- **Run order.** After every call, what the controller knows is exactly what applying its runs and resets in order would give. A report changes only its own run, and swapping two runs' reports changes no advice.
- **Pilots.** A pilot is asked for exactly when the combination isn't a linear combination of the measured runs, where a label that's reset has a new bias from then on (inference.stet). That holds for any number of factors, labels and runs. So:
  - If the biases could be off in a way that no measured run would show, that can't affect a combination that gets no pilot. This leaves out drift, which only widens the uncertainty. A drifting machine stays `:ready` however many runs it has had since its last result, so check `result_uncertainty` too.
  - A label needs a pilot if it's new, if none of its runs has a result, or if no run that started after its last reset has one.
  - A combination that has been measured needs no pilot, until one of its own labels is reset or the result is withdrawn.
- **Resets.** A reset removes no run or result. It leaves the estimates of the common bias and of every other label exactly as they were. A combination without that label keeps its flag, its setting, its ideal setting and its expected result. That the uncertainties are kept is only tested.
- **Settings.** A recommended setting is always a permitted one. No other is nearer to the ideal setting, and the lower of two that tie wins. Advice that needs no pilot is `:out_of_range` exactly when no permitted setting is within half a step of the ideal one. Both rules go by the ideal setting rounded to nine places. Rounding one that's too large for a `Setting` is only tested.
- **Saving.** Loading never refuses what `to_json` wrote, and gives back the same process and events, and so the same advice.
- **Refusals.** A refused `start_run`, `report`, `withdraw` or `reset` changes nothing. The claims also say exactly when those, `recommend` and creating a controller are refused.
- **Labels.** `labels()` has just the labels that were run, and `bias` has an answer for just those.
- **Panics.** No index in this package is out of range, and none of its integer arithmetic on settings overflows. It has two panics of its own, which are listed next.

## What's checked at run time
- The ideal setting isn't NaN, or `recommend` panics. The limits on a process are meant to rule that out, but that's only tested.
- When the pilot test divides its integers by their greatest common divisor, nothing remains, or the call panics. That divisor comes from the `big` library, which only tests it.

The proofs don't rule out running out of memory, filling a list or a map, or a panic inside a library.

## What's only tested
Nothing is proved about whether the Kalman filter's numbers are the right ones.
- The estimates and uncertainties that `recommend`, `bias` and `common_bias` give, against a model that solves for all the runs at once. The histories are random, with late, withdrawn and missing results and resets. Most are small, and nine have over 200 runs and 16 to 40 labels for each factor. The flags are compared with the model's too.
- That the estimates still agree with that model when the spreads are hundreds of millions of times the noise, including the guess for a pilot.
- That a reset keeps the other uncertainties, to within a millionth of their size, with spreads of up to 1e9 times the noise. They're rounded anew, so their last digits may change.
- That a simulated plant stays on target, and misses by as much as the uncertainty says.
- That the most extreme processes that are accepted still give sound answers, and that the wildest results leave every number finite.
- That a file is refused if it's cut short or has a misspelled field. There's no checksum, so a changed number that's still valid is accepted.

## Size and speed
The whole history is kept, at about 600 bytes a run at the peak of a save and load, and loading applies it all again. A result takes time in proportion to the square of the number of labels, and a late one also repeats the runs since its own, and up to twice as many before it. bench/main.stet measured these times for recommending, starting and reporting one run, with three factors:

| Labels in all | Runs | Prompt results | Up to 50 runs late | Saving and loading |
|-:|-:|-:|-:|-:|
| 30 | 1,000,000 | 0.01 ms | 0.06 ms | 5 s |
| 300 | 20,000 | 0.14 ms | 1.2 ms | 1.8 s |
| 1,000 | 3,000 | 1.8 ms | 13 ms | 3.3 s |

A spread or a drift of over about 1,000 times the noise needs more digits, and takes about twice as long. Three things are much slower:
- **A large backlog.** Starting 20,000 runs with 30 labels, and only then reporting them all, took two minutes. To import old records, report each result right after starting its run, which took 0.1 s.
- **Ever more labels,** as when each lot of material is one. No label is ever dropped, and memory grows with the square of their number too. With 3,000 labels and 15,000 runs, it peaked at 1 GB, and loading took a minute.
- **Many factors with many labels.** The exact pilot test is slow until the runs have connected the labels. Six factors of 100 labels each, combined at random, averaged 5 ms over their first 700 runs, or 60 ms with late results. With 160 labels each and late results, 1,500 runs took over three minutes.
