// A slow model that's written from the description of the process, and shares no code with the
// package. It has no recursion over runs: each question is answered from all of them at once.

import offsets { Comparison, Factor, Setting, Verdict }

// A label between two of its resets, and how many runs had had it by then, counting this one.
data Usage { factor: Int, label: Text, resets: Int, runs: Int }

// A sum of biases, such as a run's.
data Sum { has_common: Bool, usages: List<Usage> }

data Job { usages: List<Usage>, setting: F64, measured: F64?, is_confirmed: Bool = false }

pub type Model {
  factors: List<Factor>,
  baseline_spread: F64,
  pub limit: F64? = none,
  jobs: List<Job> = [],
  latest: Map<(Int, Text), Usage> = Map(),
}

pub const gain = -1.5
pub const baseline = 30.0
pub const noise = 0.5

pub fn Model.new(factors: [Factor], baseline_spread: F64) -> Model {
  Model { factors, baseline_spread }
}

pub fn Model.start_run(edit self, label_names: [Text], setting: Setting) {
  usages = @next_usages(label_names)
  for factor, usage in usages { @latest[(factor, usage.label)] = usage }
  @jobs.push(Job { usages, setting: F64(setting), measured: none })
}

pub fn Model.set_result(edit self, job: Int, measured: F64?) {
  @jobs[job].measured = measured
  @jobs[job].is_confirmed = false
}

// A job that has a result keeps it, and its confirmation.
pub fn Model.report(edit self, job: Int, measured: F64) {
  if @jobs[job].measured is none { @set_result(job, measured) }
}

// Returns false if the job has no result.
pub fn Model.confirm(edit self, job: Int) -> Bool {
  @jobs[job].is_confirmed = @jobs[job].measured is not none
  @jobs[job].is_confirmed
}

// Returns false if no run has had the label.
pub fn Model.reset(edit self, factor: Int, label: Text) -> Bool {
  edit usage = @latest.get((factor, label)) else return false
  usage.resets += 1
  usage.runs = 0
  true
}

fn Model.next_usages(self, label_names: [Text]) -> List<Usage> {
  List.filled_by(label_names.size, factor => {
    usage = @latest.get((factor, label_names[factor]))
      else Usage { factor, label: label_names[factor], resets: 0, runs: 0 }
    Usage { ..usage, runs: usage.runs + 1 }
  })
}

// Two sums of biases have in common the common bias, and the labels that they share.
fn Model.covariance(self, a: Sum, b: Sum) -> F64 {
  var total = if a.has_common and b.has_common { @baseline_spread.powi(2) } else { 0.0 }
  for x in a.usages {
    for y in b.usages {
      if x.factor == y.factor and x.label == y.label and x.resets == y.resets {
        // They share the label's drift up to the earlier of them.
        factor = @factors[x.factor]
        total += factor.spread.powi(2) + factor.drift.powi(2) * F64(min(x.runs, y.runs))
      }
    }
  }

  total
}

pub fn Model.next_bias(self, label_names: [Text]) -> (F64, F64) {
  @estimate(Sum { has_common: true, usages: @next_usages(label_names) })
}

pub fn Model.common_bias(self) -> (F64, F64) { @estimate(Sum { has_common: true, usages: [] }) }

// A label's bias as its latest run or reset left it, or none if no run has had it.
pub fn Model.bias(self, factor: Int, label: Text) -> (F64, F64)? {
  @estimate(Sum { has_common: false, usages: [try @latest.get((factor, label))] })
}

// Each job's result is compared with what the earlier results that count predict.
pub fn Model.verdicts(self) -> List<Verdict> {
  var earlier = List<Job>(), verdicts = List<Verdict>()
  for job in @jobs {
    measured = job.measured else {
      verdicts.push(:awaited)
      continue
    }

    (mean, variance) = @estimate_from(earlier, Sum { has_common: true, usages: job.usages })
    expected_result = baseline + gain * job.setting + mean
    uncertainty = (variance + noise * noise).sqrt()
    surprise = (measured - expected_result) / uncertainty
    comparison = Comparison { expected_result, uncertainty, surprise }
    if job.is_confirmed {
      verdicts.push(:confirmed(comparison))
      earlier.push(job)
    } else if @limit is some(limit) and (surprise > limit or surprise < -limit) {
      verdicts.push(:held(comparison))
    } else {
      verdicts.push(:counted(comparison))
      earlier.push(job)
    }
  }

  verdicts
}

pub fn Model.is_in_doubt(self, factor: Int, label: Text, verdicts: [Verdict]) -> Bool {
  latest = @latest.get((factor, label)) else return false
  var results = List<Verdict>()
  for at, job in reverse @jobs {
    usage = job.usages[factor]
    if usage.label != label or usage.resets != latest.resets or job.measured is none { continue }
    if verdicts[at] is :held(_) or not @is_pilot(at, verdicts) { results.push(verdicts[at]) }
    if results.size == 3 { break }
  }

  results.count(verdict => verdict is :held(_)) == 3
}

fn Model.is_pilot(self, job: Int, verdicts: [Verdict]) -> Bool {
  raises_rank(@jobs_that_count_given(verdicts[..job]), @jobs[job].usages)
}

fn Model.jobs_that_count(self) -> List<Job> {
  // Judging every job is too slow for the largest shops, which have no limit.
  if @limit is none { return @jobs.filter(job => job.measured is not none) }
  @jobs_that_count_given(@verdicts())
}

// Those of the first few jobs that count, given their verdicts.
fn Model.jobs_that_count_given(self, verdicts: [Verdict]) -> List<Job> {
  var jobs = List<Job>()
  for at, verdict in verdicts {
    if verdict is :counted(_) | :confirmed(_) { jobs.push(@jobs[at]) }
  }

  jobs
}

fn Model.estimate(self, sum: Sum) -> (F64, F64) { @estimate_from(@jobs_that_count(), sum) }

// The mean and variance of a sum, given some results. It writes down the joint normal distribution
// of the measured runs and that sum, and eliminates the measured runs.
fn Model.estimate_from(self, measured: [Job], sum: Sum) -> (F64, F64) {
  sums = measured.map(job => Sum { has_common: true, usages: job.usages }) + [sum]
  var matrix = sums.map(a => sums.map(b => @covariance(a, b)))
  var errors = measured.map(job => (job.measured else 0.0) - baseline - gain * job.setting) + [0.0]
  last = measured.size
  for i in 0..last {
    matrix[i][i] += noise * noise
    for row in i + 1..=last {
      ratio = matrix[row][i] / matrix[i][i]
      for column in i..=last { matrix[row][column] -= ratio * matrix[i][column] }
      errors[row] -= ratio * errors[i]
    }
  }

  (-errors[last], matrix[last][last])
}

pub fn Model.needs_pilot(self, label_names: [Text]) -> Bool {
  raises_rank(@jobs_that_count(), @next_usages(label_names))
}

// A run is a pilot if its row would add to the rank of the design matrix.
fn raises_rank(jobs: [Job], usages: List<Usage>) -> Bool {
  measured = jobs.map(job => job.usages)
  rank(measured) != rank(measured + [usages])
}

// By Bareiss's elimination, in which every division is exact.
fn rank(runs: [List<Usage>]) -> Int {
  var columns = List<(Int, Text, Int)>()
  for run in runs {
    for factor, usage in run { columns.push_unique((factor, usage.label, usage.resets)) }
  }

  var rows = runs.map(run => columns.map(((factor, label, resets)) => {
    Int(run[factor].label == label and run[factor].resets == resets)
  }))

  var found = 0, divisor = 1
  for column in 0..columns.size {
    pivot = rows.swap_remove(rows.find_where(row => row[column] != 0) else continue)
    for edit row in rows {
      scale = row[column]
      for i, edit cell in row { cell = (cell * pivot[column] - scale * pivot[i]) / divisor }
    }

    divisor = pivot[column]
    found += 1
  }

  found
}
