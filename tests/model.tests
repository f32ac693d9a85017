// A slow model that's written from the description of the process, and shares no code with the
// package. It has no recursion over runs: each question is answered from all of them at once.

import offsets { Factor, Setting }

// A label between two of its resets, and how many runs had had it by then, counting this one.
data Usage { label: Text, resets: Int, runs: Int }

data Job { usages: List<Usage>, setting: F64, measured: F64? }

pub type Model {
  factors: List<Factor>,
  jobs: List<Job> = [],
  latest: Map<(Int, Text), Usage> = Map(),
}

pub const gain = -1.5
pub const baseline = 30.0
pub const baseline_spread = 4.0
pub const noise = 0.5

pub fn Model.new(factors: [Factor]) -> Model { Model { factors } }

pub fn Model.start_run(edit self, labels: [Text], setting: Setting) {
  usages = @next_usages(labels)
  for factor, usage in usages { @latest[(factor, usage.label)] = usage }
  @jobs.push(Job { usages, setting: F64(setting), measured: none })
}

pub fn Model.set_result(edit self, job: Int, measured: F64?) { @jobs[job].measured = measured }

// Returns false if no run has had the label.
pub fn Model.reset(edit self, factor: Int, label: Text) -> Bool {
  edit usage = @latest.get((factor, label)) else return false
  usage.resets += 1
  usage.runs = 0
  true
}

fn Model.next_usages(self, labels: [Text]) -> List<Usage> {
  List.filled_by(labels.size, factor => {
    usage = @latest.get((factor, labels[factor]))
      else Usage { label: labels[factor], resets: 0, runs: 0 }
    Usage { ..usage, runs: usage.runs + 1 }
  })
}

// Two runs' biases have in common each label that they share, and its drift up to the earlier run.
fn Model.covariance(self, a: [Usage], b: [Usage]) -> F64 {
  var total = baseline_spread * baseline_spread
  for i, factor in @factors {
    if a[i].label == b[i].label and a[i].resets == b[i].resets {
      total += factor.spread.powi(2) + factor.drift.powi(2) * F64(min(a[i].runs, b[i].runs))
    }
  }

  total
}

// The mean and variance of the next run's bias, given the results. It writes down the joint normal
// distribution of the measured runs and the next one, and eliminates the measured ones.
pub fn Model.next_bias(self, labels: [Text]) -> (F64, F64) {
  measured = @jobs.filter(job => job.measured is not none)
  runs = measured.map(job => job.usages) + [@next_usages(labels)]
  var matrix = runs.map(a => runs.map(b => @covariance(a, b)))
  var errors = measured.map(job => (job.measured else 0.0) - baseline - gain * job.setting) + [0.0]
  last = measured.size
  for i in 0..last {
    matrix[i][i] += noise * noise
    for row in i + 1..=last {
      ratio = matrix[row][i] / matrix[i][i]
      for column in i..=last { matrix[row][column] -= ratio * matrix[i][column] }
      errors[row] -= ratio * errors[i]
    }
  }

  (-errors[last], matrix[last][last])
}

// A run is determined if its row would add nothing to the rank of the design matrix.
pub fn Model.determines(self, labels: [Text]) -> Bool {
  measured = @jobs.filter(job => job.measured is not none).map(job => job.usages)
  rank(measured) == rank(measured + [@next_usages(labels)])
}

// By Bareiss's elimination, in which every division is exact.
fn rank(runs: [List<Usage>]) -> Int {
  var columns = List<(Int, Text, Int)>()
  for run in runs {
    for factor, usage in run { columns.push_unique((factor, usage.label, usage.resets)) }
  }

  var rows = runs.map(run => columns.map(((factor, label, resets)) => {
    Int(run[factor].label == label and run[factor].resets == resets)
  }))

  var found = 0, divisor = 1
  for column in 0..columns.size {
    pivot = rows.swap_remove(rows.find_where(row => row[column] != 0) else continue)
    for edit row in rows {
      scale = row[column]
      for i, edit cell in row { cell = (cell * pivot[column] - scale * pivot[i]) / divisor }
    }

    divisor = pivot[column]
    found += 1
  }

  found
}
