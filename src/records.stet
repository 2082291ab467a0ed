// The best finished week at each pace.
import json { Json }
import ./pace { Pace }
import ./week { Week }

pub type Records { brisk: Week?, relaxed: Week? }
  claim if @brisk is some(week) { week.is_over() and week.pace is :brisk }
  claim if @relaxed is some(week) { week.is_over() and week.pace is :relaxed }

pub Records is Json

pub fn Records.new() -> Records { Records { brisk: none, relaxed: none } }

pub fn Records.best(self, pace: Pace) -> Week? {
  match pace {
    :brisk => @brisk
    :relaxed => @relaxed
  }
}

pub fn Records.is_beaten_by(self, week: Week) -> Bool {
  if not week.is_over() { return false }
  best = @best(week.pace) else return true
  (week.full_suppers(), week.total_haul()) > (best.full_suppers(), best.total_haul())
}

pub fn Records.consider(edit self, week: Week) {
  // A finished week takes its own pace's place if it has more full suppers, or as many and a larger
  // haul. So the earlier of two equals stays.
  claim every pace: Pace {
    before = (old self).best(pace)
    is_better = if before is some(best) {
      week.full_suppers() > best.full_suppers()
        or (week.full_suppers() == best.full_suppers() and week.total_haul() > best.total_haul())
    } else {
      true
    }

    if pace == week.pace and week.is_over() and is_better {
      @best(pace) == week
    } else {
      @best(pace) == before
    }
  }

  if not @is_beaten_by(week) { return }
  match week.pace {
    :brisk => @brisk = week
    :relaxed => @relaxed = week
  }
}
