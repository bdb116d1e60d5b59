import ./season { Season, last_day }
import ./taste { Taste }

// Day 0 stands for the storm.
fn finds_on(day: Int, seed: Int) -> List<Find> {
  if day == 0 { storm_litter(seed) } else { basketful(seed, day) }
}

// Returns the share of the finds, over the seasons with these tastes, that suit their own bird in
// some way.
fn share_of_finds(day: Int, tastes: [Taste], suits: fn(Taste, Look) -> Bool) -> F64 {
  var suited = 0, total = 0
  for seed, his in tastes {
    finds = finds_on(day, seed)
    suited += finds.count(find => suits(his, find.look))
    total += finds.size
  }

  F64(suited) / F64(total)
}

fn is_near(share: F64, chance: F64) -> Bool { (share - chance).abs() < 0.02 }

test "the forest's finds suit his taste just as often as chance would have it" {
  tastes = List.filled_by(1000, seed => Season(seed).taste)
  for day in 0..last_day {
    expect is_near(share_of_finds(day, tastes, (his, look) => look.kind == his.treasure), 0.2)
    for wedge in 0..4 {
      colored = share_of_finds(day, tastes, (his, look) => look.color == his.colors[wedge])
      treasured = share_of_finds(day, tastes, (his, look) => {
        look.color == his.colors[wedge] and look.kind == his.treasure
      })

      expect is_near(colored, 0.2)
      expect is_near(treasured, 0.04)
    }
  }
}
