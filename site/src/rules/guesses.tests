import ./items { Color }
import ./places { row_count }
import ./samples { sample_taste }

fn all_guesses() -> List<Guess> {
  var guesses = Kind.all.map(kind => Guess.treasure(kind))
  for color in Color.all {
    guesses.push(:outcast(color))
    for wedge in Wedge.all { guesses.push(:wedge(wedge, color)) }
  }

  for row in 0..row_count {
    for bulk in Bulk.all { guesses.push(:row(row, bulk)) }
  }

  guesses
}

fn secrets() -> List<Guess> { all_guesses().filter(guess => guess.is_right(sample_taste)) }

test "he has ten secrets, which can all be ticked at once" {
  var ticked = List<Guess>()
  for secret in secrets() { toggle(edit ticked, secret) }

  expect ticked == secrets() and ticked.size == secret_count
}

test "a wrong guess can't be ticked beside all the right ones" {
  for wrong in all_guesses().filter(guess => not guess.is_right(sample_taste)) {
    var ticked = secrets()
    toggle(edit ticked, wrong)
    expect ticked.has(wrong) and ticked.size <= secret_count
  }
}

test "a tick turns its box on or off, and nobody can tick more than ten" (ticks: List<Guess>) {
  var ticked = List<Guess>()
  for guess in ticks {
    was_ticked = ticked.has(guess)
    toggle(edit ticked, guess)
    expect ticked.count(it => it == guess) == if was_ticked { 0 } else { 1 }
    expect ticked.size <= secret_count
  }
}
