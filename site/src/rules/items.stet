// The found objects that decorate a stage.

pub type Color = blue | white | red | yellow | green
pub type Bulk = small | medium | large

pub table Kind | noun: Str    | plural: Str   | nights_fresh: Int? {
  berry        | "berry"      | "berries"     | 4
  flower       | "flower"     | "flowers"     | 3
  shell        | "shell"      | "shells"      | none
  cap          | "bottle cap" | "bottle caps" | none
  feather      | "feather"    | "feathers"    | none
}

// All that a bird can see of a fresh object.
pub data Look { kind: Kind, color: Color, bulk: Bulk }

pub data Item { key id: Int, look: Look, nights_out: Int = 0 }

pub fn Look.name(self) -> Text { "{@bulk.name} {@color.name} {@kind.noun}" }

pub fn Item.is_wilted(self) -> Bool {
  // Flowers last three nights and berries four, and nothing else ever wilts.
  claim result == match @look.kind {
    :flower => @nights_out >= 3
    :berry => @nights_out >= 4
    else => false
  }

  @look.kind.nights_fresh is some(limit) and @nights_out >= limit
}

pub fn Item.name(self) -> Text {
  if @is_wilted() { "wilted {@look.name()}" } else { @look.name() }
}

// Returns the item as it is after one more night in the open.
pub fn Item.aged(self) -> Item {
  claim result.id == @id and result.look == @look and result.nights_out == @nights_out + 1

  Item { ..self, nights_out: @nights_out + 1 }
}

// No object is listed twice.
pub fn are_distinct(items: [Item]) -> Bool {
  every later in 0..items.size {
    every earlier in 0..later { items[earlier].id != items[later].id }
  }
}
