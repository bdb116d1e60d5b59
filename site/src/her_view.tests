import test_tabs { BoundingBox, css, role }
import ./browsing { open_season, open_with }
import ./rules/places { Place }
import ./rules/samples { item, on_day }

with test_tabs

test "she sees only the stage, back row first, with far things smaller" {
  tab = open_with([
    (0, item(:large, :blue, :shell)),
    (31, item(:small, :yellow, :feather)),
    (32, item(:small, :red, :cap)),
    (34, item(:small, :red, :cap)),
  ])
  tab.click("Her view")
  expect tab.count(css(".sight")) == 2
  expect tab.attribute(css(".sight:has(.tint-blue)"), "transform")
    == "translate(137.0 579.8) scale(8.64)"
  expect tab.attribute(css(".sight:has(.tint-yellow):has(+ .sight)"), "transform")
    == "translate(770.5 318.2) scale(1.90)"
  expect tab.texts(css(".caption span")) == [
    "From here the biggest thing looks 4.5 times as wide as the smallest.",
    "Of all of it, he's proudest of the small yellow feather.",
  ]
}

test "sizes that grow with distance look even, and he's never proud of an eyesore" {
  tab = open_with([(0, item(:small, :green, :feather)), (24, item(:large, :green, :shell))])
  tab.click("Her view")
  expect tab.texts(css(".caption span"))
    == ["From here everything looks about the same size. It's a fine illusion."]
}

test "nightfall brings back the stage, where he can be watched" {
  tab = open_with([])
  tab.click("Her view")
  expect tab.is_visible("There's hardly anything to look at yet.")
  tab.click("Let night fall")
  expect tab.count(css(".stage.night")) == 1
}

fn holds(outer: BoundingBox, inner: BoundingBox) -> Bool {
  // Layout rounds to a fraction of a pixel.
  (across, down) = (inner.x - outer.x, inner.y - outer.y)
  across > -0.1
    and across + inner.width < outer.width + 0.1
    and down > -0.1
    and down + inner.height < outer.height + 0.1
}

test "the caption hides neither the front row nor the glow" {
  set_time_limit(120s)
  is_crowded = each(false, true)
  tab = open_with(
    if is_crowded {
      List.filled_by(8, spot => (Place(spot), item(:large, :white, :shell)))
    } else {
      [
        (3, item(:small, :white, :feather)),
        (4, item(:small, :red, :shell)),
        (24, item(:small, :blue, :shell)),
      ]
    }
  )
  tab.click("Her view")
  expect tab.count(css(".sight")) == if is_crowded { 8 } else { 3 }
  if not is_crowded {
    expect tab.is_visible("Of all of it, he's proudest of the small white feather.")
    expect tab.count(css(".sight:has(.tint-white) .halo")) == 1
  }

  for (wide, tall) in [(900, 700), (960, 950), (1024, 768), (1280, 600), (932, 430), (390, 800)] {
    tab.resize(wide, tall)
    (caption, panel) = (tab.bounding_box(css(".caption")), tab.bounding_box(role(:tabpanel)))
    for sight in tab.bounding_boxes(css(".sight")) {
      expect not sight.overlaps(caption) and holds(panel, sight)
    }
  }
}

type Across = Int where 320 <= it <= 2560
type Down = Int where 320 <= it <= 1440

test "in any window, every caption is whole and outside every picture" (wide: Across, tall: Down) {
  set_time_limit(120s)
  tab = open_season(on_day(6, 1))

  // Drawn numbers lean toward the ends of their ranges, so this always tries a middling size too.
  for (across, down) in [(wide, tall), (900 + wide % 400, tall)] {
    tab.resize(across, down)
    tab.click("Her view")
    panel = tab.bounding_box(role(:tabpanel))
    (caption, picture) = (tab.bounding_box(css(".caption")), tab.bounding_box(css(".scene")))
    expect not caption.overlaps(picture) and holds(panel, caption) and holds(panel, picture)
    expect picture.width > 0.75 * panel.width

    for outlook in ["Young males", "Diary"] {
      tab.click(outlook)
      pictures = tab.bounding_boxes(css("figure svg"))
      expect tab.bounding_boxes(css("figcaption")).all(it => not pictures.any(p => p.overlaps(it)))
    }
  }
}
