// The young males, who practice on stages of their own.
import json { Json }
import ./ground { Display }
import ./places { Spot, stage_size }

// `pace` is how many spots he can put right in a day.
pub table Youngster | label: Str | pace: Int | visiting_days: List<Int> {
  pip               | "Pip"      | 4         | [2, 4, 6, 8, 10]
  tuck              | "Tuck"     | 6         | [3, 7]
  wisp              | "Wisp"     | 7         | [8]
}

pub data Visit { key day: Int, display: Display }

pub type Apprentice {
  pub readonly who: Youngster,
  pub readonly visits: List<Visit>,
  pub readonly practice: Display,
}
  // He has seen each of his objects, in that very spot, on one of his visits.
  claim every spot in 0..stage_size {
    @practice[spot] is none or @visits.any(visit => visit.display[spot] == @practice[spot])
  }

pub Apprentice is Json

pub fn Apprentice.new(who: Youngster) -> Apprentice {
  claim result.visits.is_empty()

  Apprentice { who, visits: [], practice: List.filled(stage_size, none) }
}

pub fn Apprentice.has_kept_his_days(self, today: Int) -> Bool {
  @visits.map(visit => visit.day) == @who.visiting_days.filter(day => day <= today)
}

// Returns him as he is after another morning. He only sees the display if it's a day that he
// visits.
pub fn Apprentice.after_morning(self, day: Int, display: Display) -> Apprentice {
  claim result.visits
    == @visits + if @who.visiting_days.has(day) { [Visit { day, display }] } else { [] }

  claim result.who == @who
  claim if day > 0 and @has_kept_his_days(day - 1) { result.has_kept_his_days(day) }
  claim is_a_days_work(self, result)

  var next = self
  if @who.visiting_days.has(day) { next.visits.push(Visit { day, display }) }
  next.rehearse()
  next
}

// He works toward the latest display that he saw, and gets as far as his pace allows.
pub spec fn is_a_days_work(before: Apprentice, after: Apprentice) -> Bool {
  after.visits.last() is not some(latest)
    or differences(after.practice, latest.display)
      == max(differences(before.practice, latest.display) - before.who.pace, 0)
}

spec fn differences(one: Display, other: Display) -> Int {
  range_list(0, stage_size).count(spot => one[spot] != other[spot])
}

// He works from the memory of his latest visit, from the avenue outward.
fn Apprentice.rehearse(edit self) {
  claim @who == old @who and @visits == old @visits
  claim if @visits.last() is some(latest) {
    differences(@practice, latest.display)
      == max(differences(old @practice, latest.display) - @who.pace, 0)
  }

  memory = @visits.last() else return
  var changes = 0
  for spot in 0..stage_size {
    invariant differences(@practice, memory.display) + changes
      == differences(old @practice, memory.display)
    invariant changes == @who.pace
      or every done in 0..spot { @practice[done] == memory.display[done] }

    if changes < @who.pace and @practice[spot] != memory.display[spot] {
      @practice[spot] = memory.display[spot]
      changes += 1
    }
  }
}

// Counts the objects of a display that he has copied exactly.
pub fn Apprentice.copied_from(self, display: Display) -> Int {
  var copied = 0
  for spot, look in display {
    if look is not none and @practice[spot] == look { copied += 1 }
  }

  copied
}

pub fn Apprentice.next_visit(self, today: Int) -> Int? {
  @who.visiting_days.first_where(day => day > today)
}
