// The player's guesses, chalked on the stage.
import ./art/plan
import ./rules/places { column_count }
import ./shown

pub view Chalk() {
  for guess in shown.guesses key guess {
    match guess {
      :wedge(wedge, color) => {
        left = F64(Int(wedge) * 2) - 0.44
        <path
          class="chalk-wedge tint-{color.name}"
          d={plan.sector(-0.46, 3.44, left, left + 1.88)}
        />
      }
      :row(row, bulk) => for column in 0..column_count {
        at = plan.on_fan(F64(row), F64(column))
        <circle class="chalk-ring" cx={at.x} cy={at.y} r={plan.radius_of(bulk)}/>
      }
      :outcast(color) => <ellipse
        class="chalk-heap tint-{color.name}"
        cx={plan.heap_center.x}
        cy={plan.heap_center.y}
        rx="108"
        ry="54"
      />
      :treasure(_) => {}
    }
  }
}
