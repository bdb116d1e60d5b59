// The apprentices, at home on their practice stages and on their visits to ours.
import ./art/bird_art { Bird }
import ./art/miniature { Miniature }
import ./rules/apprentices { Apprentice, Youngster }
import ./shown

pub view YoungMales() {
  <div class="young-males">
    for apprentice in shown.season.apprentices key apprentice.who {
      <YoungMale apprentice={apprentice}/>
    }
  </div>
}

view YoungMale(apprentice: Apprentice) {
  <article class={apprentice.who.name}>
    <div class="about">
      <svg viewBox="-4 -22 146 120" aria-hidden="true"><Bird plumage={:olive}/></svg>
      <h3>{apprentice.who.label}</h3>
      <p>{progress(apprentice)}</p>
      if apprentice.next_visit(shown.season.day()) is some(day) {
        <p>"He'll visit on day {day}."</p>
      }
    </div>
    if apprentice.visits.last() is some(visit) {
      <Miniature display={visit.display} caption="What he saw on day {visit.day}"/>
    } else {
      <p class="unseen">"He hasn't seen your stage."</p>
    }
    <Miniature display={apprentice.practice} caption="His practice stage"/>
  </article>
}

fn progress(apprentice: Apprentice) -> Text {
  visit = apprentice.visits.last() else return "He has nothing to copy yet."
  seen = visit.display.count(look => look is not none)
  copied = apprentice.copied_from(visit.display)
  older = apprentice.practice.count(look => look is not none) - copied
  leftovers = if older > 0 { ", and has {older} left from an earlier visit" } else { "" }
  "He has copied {copied} of {seen.with_noun("object", "objects")}{leftovers}."
}

// Where each one stands to watch, in the picture of the stage.
table lookout(who: Youngster) -> Str {
  :pip  => "translate(116 28) scale(-0.72 0.72)"
  :tuck => "translate(844 28) scale(0.72)"
  :wisp => "translate(384 614) scale(-0.66 0.66)"
}

pub view Onlookers() {
  for who in shown.season.onlookers() key who {
    <g class="onlooker" transform={lookout(who)}><Bird plumage={:olive}/></g>
  }
}
