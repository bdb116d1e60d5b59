// Every night so far, and all that's on the heap.
import ./art/item_art { Thumbnail }
import ./art/miniature { Miniature }
import ./game
import ./report { Corrections }
import ./rules/night { Night }
import ./rules/visitor { stay_after }
import ./wishing { WishOutcome }
import ./wording { stay_length }

pub view Diary() {
  <div class="diary">
    <Heap/>
    if game.current.nights.is_empty() {
      <section>
        <p>"Each night's corrections will be written here. Let night fall to begin."</p>
      </section>
    }
    for i, night in reverse game.current.nights key i { <Entry number={i + 1} night={night}/> }
  </div>
}

view Heap() {
  <section>
    <h3>"His discard heap"</h3>
    <p>
      if game.heap.is_empty() {
        "He hasn't rejected anything yet."
      } else {
        "What he rejects stays here for good."
      }
    </p>
    <ul class="heap">
      for item in game.heap {
        <li><Thumbnail look={item.look} is_wilted={item.is_wilted()}/>{item.name()}</li>
      }
    </ul>
  </section>
}

view Entry(number: Int, night: Night) {
  <section class="entry">
    <div>
      <h3>"Night {number}"</h3>
      <Corrections night={night}/>
      <WishOutcome day={number}/>
    </div>
    <Miniature
      display={night.dawn().display()}
      caption="At dawn she stayed {stay_length(stay_after(game.current, number))}"
    />
  </section>
}
