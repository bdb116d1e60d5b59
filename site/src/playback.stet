// Acts out a night that has already been decided and saved. In the first beat the light goes, each
// move then takes one beat to fetch and one to carry, and in the last he hops home.
import ./art/plan { Point }
import ./art/track { trips }
import ./rules/ground { Ground }
import ./rules/items { Item }
import ./rules/moves { thrown_by }
import ./rules/night { Night }
import ./rules/season { Season }

pub data Playback { evening: Season, night: Night, beat: Int = 0 }

// `at` is the tip of his beak.
pub data Pose { at: Point, faces_right: Bool = false }

pub const at_rest = Pose { at: plan.perch }

pub fn Playback.last_beat(self) -> Int { 2 * @night.moves.size + 1 }

pub fn Playback.ground(self) -> Ground { @night.grounds[@beat / 2] }

pub fn Playback.heap(self) -> List<Item> {
  // The heap keeps what it had at dusk, and ends as the morning will have it.
  claim result.starts_with(@evening.heap)
  claim if @beat == @last_beat() { result == @evening.heap + @night.rejected() }

  @evening.heap + thrown_by(@night.moves[..@beat / 2])
}

// Whatever is on the heap in one beat is still there in the next.
pub proof fn heap_only_grows(now: Playback) {
  require 0 <= now.beat < now.last_beat()
  claim if now.heap() returns before {
    if Playback { ..now, beat: now.beat + 1 }.heap() returns after { after.starts_with(before) }
  }
}

pub fn Playback.pose(self) -> Pose {
  if @beat == 0 or @beat == @last_beat() { return at_rest }
  trip = trips(@night, @evening.heap.size)[(@beat - 1) / 2]
  Pose {
    at: if @beat % 2 == 1 { trip.from } else { trip.to },
    faces_right: trip.to.x > trip.from.x,
  }
}
