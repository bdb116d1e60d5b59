// Every night so far, and all that's on the heap.
import ./art/item_art { Thumbnail }
import ./art/miniature { Miniature }
import ./report { Corrections }
import ./rules/season { eve_of, first_visit_day, night_before }
import ./rules/visitor { stay_on }
import ./shown
import ./wishing { WishOutcome }
import ./wording { stay_length }

pub view Diary() {
  <div class="diary">
    <Heap/>
    if shown.season.nights.is_empty() {
      <section>
        <p>"Each night's corrections will be written here. Let night fall to begin."</p>
      </section>
    }
    for day in reverse first_visit_day..=shown.season.day() { <Entry day={day}/> }
  </div>
}

view Heap() {
  <section>
    <h3>"His discard heap"</h3>
    <p>
      if shown.heap.is_empty() {
        "He hasn't rejected anything yet."
      } else {
        "What he rejects stays here for good."
      }
    </p>
    <ul class="heap">
      for item in shown.heap {
        <li><Thumbnail look={item.look} is_wilted={item.is_wilted()}/>{item.name()}</li>
      }
    </ul>
  </section>
}

// What this day's dawn revealed.
view Entry(day: Int) {
  night = night_before(day, shown.season.nights) else return
  stay = stay_on(shown.season, day) else return

  <section class="entry">
    <div>
      <h3>"Night {eve_of(day)}"</h3>
      <Corrections night={night}/>
      <WishOutcome day={day}/>
    </div>
    <Miniature display={night.dawn().display()} caption="At dawn she stayed {stay_length(stay)}"/>
  </section>
}
