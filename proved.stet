// Gathers the laws about several calls, which are in laws/. None of this runs, and users can't
// import it. Stet proves a library's modules together through a file of this name, at its top.

part laws/record, laws/held, laws/doubts, laws/pilots, proofs/linear_algebra

import ./history
import ./increments { Setting }
import ./knowledge { Event, Label, Run, is_among }
import ./offsets { Controller, Entry, RefusedEntry }
import ./process { Process }
import ./specs/inference {
  by_last_event, events_determine, events_determine_sum, label_at, run_slots, run_sum, slot_in,
}
import ./specs/sums { Mix, Sum, mixed }
