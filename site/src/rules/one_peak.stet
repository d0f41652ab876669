// The proof that the sea only rises until high water, and then only falls. The forecast's search
// rests on it. None of this is run by the page.
part of tide

// The prover can't follow `sin`, so the build tries every phase.
type Survey { has_one_peak: Bool }
  claim if @has_one_peak {
    every phase in 1..period { is_in_order(phase) }
  }

const survey = Survey.new()

fn Survey.new() -> Survey {
  for phase in 1..period {
    if not is_in_order(phase) { return Survey { has_one_peak: false } }
  }

  Survey { has_one_peak: true }
}

fn is_in_order(phase: Phase) -> Bool {
  require phase > 0
  claim never panics

  (before, now) = (fullness(phase - 1), fullness(phase))
  if phase <= high_water { 0 <= before <= now <= 1 } else { 0 <= now <= before <= 1 }
}

proof fn next_level(checked: Survey, number: Size, phase: Phase) {
  require checked.has_one_peak and phase > 0
  claim if phase <= high_water {
    level_at(number, phase - 1) <= level_at(number, phase)
  } else {
    level_at(number, phase) <= level_at(number, phase - 1)
  }

  prove is_in_order(phase)

  (before, now) = (fullness(phase - 1), fullness(phase))
  if phase <= high_water {
    fuller_is_higher(height_of(number), before, now)
  } else {
    fuller_is_higher(height_of(number), now, before)
  }
}

proof fn fuller_is_higher(height: F32, less: F32, more: F32) {
  require 10 <= height <= 34 and 0 <= less <= more <= 1
  claim mix(low_level, height, less) <= mix(low_level, height, more)
}

pub proof fn rises_and_falls(number: Size, early: Phase, late: Phase) {
  require early <= late
  decreases late
  claim if late <= high_water { level_at(number, early) <= level_at(number, late) }
  claim if early >= high_water { level_at(number, late) <= level_at(number, early) }

  next_level(survey, number, max(late, 1))
  if early < late { rises_and_falls(number, early, late - 1) }
}
