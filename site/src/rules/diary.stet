// All that the page saves, and the changes that can be made to it.
import json { Json }
import ./days { Day }
import ./journal { Facts, Journal, replay }
import ./periods { Flow }

pub type Diary { pub readonly journal: Journal }
pub Diary is Json

pub fn Diary.new() -> Diary { Diary { journal: Journal() } }

pub fn Diary.facts(self) -> Facts { replay(@journal.entries) }

spec fn have_same_past(a: Diary, b: Diary, today: Day) -> Bool {
  every day: Int {
    if day < today { a.journal.logged_by(day) == b.journal.logged_by(day) }
  }
}

// A day that hasn't come yet is left alone.
pub fn Diary.set_flow(edit self, day: Day, flow: Flow, today: Day) {
  claim have_same_past(self, old self, today)
  claim if day > today { identical(self, old self) }

  if day > today or @facts().flow_on(day) == flow { return }
  @journal.record(:flow(day, flow), today)
}
