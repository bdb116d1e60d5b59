// Her wishes, in words.
import ./art/wish_art { WishIcon }
import ./rules/night { moves_per_night }
import ./rules/season { night_before }
import ./rules/visitor { seconds_per_wish }
import ./rules/wishes { first_wish_day, wish_count }
import ./shown
import ./wording { duration, wish_name }

// This doesn't look at the stage, so it can't foretell whether the wish will last the night.
pub view TodaysWish() {
  wish = shown.wish else return

  <div class="wish">
    <h3><WishIcon color={wish.color}/>"She wishes for {wish_name(wish)}."</h3>
    if shown.season.day() == first_wish_day {
      <p>
        "She'll make {wish_count} wishes, one a day. If the spot holds something fresh of that color at the next dawn, "
        "she stays {duration(seconds_per_wish)} longer on that visit and every later one."
      </p>
      <p>
        "He ignores her wishes, but he has only {moves_per_night} moves a night. "
        "Could you keep him busy with things that bother him more?"
      </p>
    }
  </div>
}

// What came of the wish that was due at this day's dawn.
pub view WishOutcome(day: Int) {
  wish = shown.season.wish_due_on(day) else return
  night = night_before(day, shown.season.nights) else return

  <p class="wish-outcome">
    "Her wish for {wish_name(wish)}, was "
    if shown.season.is_granted_on(day) { <strong>"granted"</strong> } else { "missed" }
    "."
    if wish.undone_by(night) is some(number) { " He undid it with move {number}." }
  </p>
}
