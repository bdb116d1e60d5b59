// The notebook, where the player pencils in guesses beside a tally of what he has been seen to do.
import ./art/item_art { Thumbnail }
import ./game
import ./rules/guesses { Guess }
import ./rules/items { Bulk, Color, Kind, Look }
import ./rules/places { Wedge, row_count }
import ./shown

pub view Notebook() {
  <section class="notebook">
    <header>
      <h2>"Field notes"</h2>
      if shown.season.is_over() {
        <p class="unforced-only">"The dark boxes show what he really wanted."</p>
        <p class="forced-only">"The filled boxes show what he really wanted."</p>
      } else {
        <p>
          "Strokes tally his moves, though he'll compromise if the best spot is taken. " "Tick a guess to chalk it on the stage."
        </p>
      }
    </header>
    <Colors/>
    <Sizes/>
    <Treasures/>
  </section>
}

view Colors() {
  <div class="sheet colors" role="group" aria-label="Where each color goes">
    <h3>"Color"</h3>
    for wedge in Wedge.all { <small>{wedge.label}</small> }
    <small>"heap"</small>
    for color in Color.all {
      <span class="name"><i class="dot tint-{color.name}"></i>{color.name}</span>
      for wedge in Wedge.all {
        <Box guess={:wedge(wedge, color)} label="{color.name} goes {wedge.label}"/>
      }
      <Box guess={:outcast(color)} label="{color.name} goes on the heap"/>
    }
  </div>
}

view Sizes() {
  <div class="sheet sizes" role="group" aria-label="Where each size goes">
    <h3>"Size"</h3>
    for row in 0..row_count { <small>"row {row + 1}"</small> }
    for bulk in Bulk.all {
      <span class="name"><i class="dot {bulk.name}"></i>{bulk.name}</span>
      for row in 0..row_count {
        <Box guess={:row(row, bulk)} label="{bulk.name} goes in row {row + 1}"/>
      }
    }
  </div>
}

view Treasures() {
  <div class="sheet treasures" role="group" aria-label="What he treasures">
    <h3>"Treasure"</h3>
    for kind in Kind.all {
      <Box guess={:treasure(kind)} label="he treasures {kind.plural}">
        <Thumbnail look={Look { kind, color: :white, bulk: :medium }}/>
      </Box>
    }
    <p>"One kind of thing pleases him most. Look for it from her view."</p>
  </div>
}

view Box(guess: Guess, label: Str, children: view()) {
  live sightings = guess.sightings(shown.season.nights)
  live is_over = shown.season.is_over()
  live is_truth = @is_over and guess.is_right(shown.season.taste)

  <button
    class="plain box"
    class.truth={@is_truth}
    class.mistake={@is_over and not @is_truth and shown.guesses.has(guess)}
    disabled={@is_over}
    title={label}
    aria-label={if @is_truth { "It's true that {label}" } else { label }}
    aria-description={
      if @sightings > 0 { "seen {@sightings.with_noun("time", "times")}" } else { none }
    }
    aria-pressed={shown.guesses.has(guess)}
    on.click={game.toggle_guess(guess)}
  >
    children()
    <span class="tally">
      {if @sightings <= 5 { "|".repeat(@sightings) } else { "{@sightings}" }}
    </span>
  </button>
}
