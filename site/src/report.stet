// The morning's news.
import ./art/item_art { Thumbnail }
import ./clock
import ./rules/night { Night, moves_per_night }
import ./rules/season { last_day }
import ./rules/wishes { first_wish_day }
import ./shown
import ./wishing { TodaysWish, WishOutcome }
import ./wording

pub view Report() {
  <section class="report" aria-live="polite">
    if clock.is_night {
      <h2>"Night falls"</h2>
      <p>"He waits until you've gone, and then has a look at what you've done."</p>
    } else if shown.season.nights.last() is some(night) {
      <h2>{wording.verdict(night)}</h2>
      <Corrections night={night}/>
      <WishOutcome day={shown.season.day()}/>
      <Company/>
    } else {
      <Welcome/>
    }
    <TodaysWish/>
  </section>
}

view Welcome() {
  <h2>"A storm has wrecked his stage"</h2>
  <p>
    "Help him put it right before the female chooses her mate on day {last_day}. He has firm ideas "
    "about where each color goes and how sizes should grow with distance. He won't tell you what they are."
  </p>
  <p>
    "But each night he makes up to {moves_per_night} corrections. Lay something out, and see what he undoes."
    if shown.season.has_wishes() { " From day {first_wish_day} she'll have wishes of her own." }
  </p>
}

view Company() {
  names = shown.season.onlookers().map(who => who.label)

  if names.is_empty() { return }
  <p class="aside">
    "{names.join(" and ")} {if names.size == 1 { "has" } else { "have" }} come to study the stage."
  </p>
}

pub view Corrections(night: Night) {
  <ol class="corrections">
    for i, move in night.moves key i {
      <li>
        for leg in move.legs() key leg.from {
          <Thumbnail look={leg.item.look} is_wilted={leg.item.is_wilted()}/>
        }
        <span>{wording.move_sentence(move)}</span>
      </li>
    }
  </ol>
  if night.moves.size < moves_per_night {
    <p class="aside">
      "He found nothing " if not night.moves.is_empty() { "else " } "that one move would improve."
    </p>
  }
}
