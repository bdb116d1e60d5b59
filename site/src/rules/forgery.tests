// A save can be edited by hand. One that breaks a rule of the season mustn't load.
import json { Json }
import ./apprentices { Visit, Youngster }
import ./ground { Display }
import ./items { Color, Item, Kind }
import ./moves { Move }
import ./samples { item, season_of, slept_until }
import ./season { Season }
import ./taste { Slope }

// These are saved just as the real types are, but have none of their rules.
data RawTaste { colors: [Color; 4], slope: Slope, treasure: Kind }
data RawGround { places: List<Item?> }
data RawNight { grounds: List<RawGround>, moves: List<Move> }
data RawApprentice { who: Youngster, visits: List<Visit>, practice: Display }

data RawSeason {
  seed: Int,
  taste: RawTaste,
  ground: RawGround,
  nights: List<RawNight>,
  heap: List<Item>,
  apprentices: List<RawApprentice>,
  next_id: Int,
}

RawSeason is Json

// It's day 3. He threw out both green objects on the first night, and Pip and Tuck have visited.
fn honest_save() -> RawSeason {
  played = slept_until(3, season_of([
    (0, item(:small, :blue, :shell)),
    (9, item(:small, :green, :cap)),
    (20, item(:large, :green, :shell)),
  ]))

  json.try_decode<RawSeason>(json.encode(played)) else panic("a season is saved another way now")
}

fn loads_after(forge: fn(edit RawSeason)) -> Bool {
  var save = honest_save()
  forge(edit save)
  json.try_decode<Season>(json.encode(save)) is not none
}

test "a save that's left alone loads" {
  expect honest_save().heap.size == 2
  expect loads_after(_ => {})
}

test "a save is refused unless its heap is just what he rejected, in order" {
  expect not loads_after(it => it.heap.clear())
  expect not loads_after(it => it.heap.truncate(1))
  expect not loads_after(it => it.heap.reverse())
  expect not loads_after(it => it.heap[0].look.color = :red)
  expect not loads_after(it => it.heap.push(Item { ..it.heap[0], id: -1 }))
}

test "a save is refused if something from the heap is back on the ground" {
  expect not loads_after(it => it.ground.places[5] = it.heap[0])
}

test "a save is refused if he throws out the same object on two nights" {
  expect not loads_after(it => {
    it.nights[1] = copy it.nights[0]
    it.heap = it.heap + it.heap
  })
}

test "a save is refused unless it has one of each young male" {
  expect not loads_after(it => it.apprentices[1].who = :wisp)
  expect not loads_after(it => it.apprentices[2] = copy it.apprentices[1])
  expect not loads_after(it => it.apprentices.truncate(2))
}

test "a save is refused unless each young male has come on just his own days" {
  expect not loads_after(it => it.apprentices[2].visits = copy it.apprentices[1].visits)
  expect not loads_after(it => it.apprentices[0].visits[0].day = 3)
  expect not loads_after(it => it.apprentices[0].visits += copy it.apprentices[0].visits)
  expect not loads_after(it => {
    it.apprentices[1].visits.clear()
    it.apprentices[1].practice.fill(none)
  })
}

test "a save is refused if a young male has copied or remembers what he never saw" {
  expect not loads_after(it => it.apprentices[2].practice = copy it.apprentices[1].practice)
  expect not loads_after(it => it.apprentices[0].visits[0].display[31] = it.heap[0].look)
}

test "a save is refused if two wedges have one color" {
  expect not loads_after(it => it.taste.colors[3] = :red)
}
