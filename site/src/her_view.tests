import test_tabs { BoundingBox, css, role }
import ./browsing { open_season, open_with }
import ./rules/places { Place }
import ./rules/samples { item, on_day }

with test_tabs

test "she sees only the stage, back row first, with far things smaller" {
  tab = open_with([
    (0, item(:large, :blue, :shell)),
    (31, item(:small, :yellow, :feather)),
    (32, item(:small, :red, :cap)),
    (34, item(:small, :red, :cap)),
  ])
  tab.click("Her view")
  expect tab.count(css(".sight")) == 2
  expect tab.attribute(css(".sight:has(.tint-blue)"), "transform")
    == "translate(137.0 579.8) scale(8.64)"
  expect tab.attribute(css(".sight:has(.tint-yellow):has(+ .sight)"), "transform")
    == "translate(770.5 318.2) scale(1.90)"
  expect tab.texts(css(".caption span")) == [
    "From here the biggest thing looks 4.5 times as wide as the smallest.",
    "Of all of it, he's proudest of the small yellow feather.",
  ]
}

test "sizes that grow with distance look even, and he's never proud of an eyesore" {
  tab = open_with([(0, item(:small, :green, :feather)), (24, item(:large, :green, :shell))])
  tab.click("Her view")
  expect tab.texts(css(".caption span"))
    == ["From here everything looks about the same size. It's a fine illusion."]
}

test "of objects that suit him equally, he's proudest of the earliest, whatever their neighbors" {
  red = item(:small, :red, :shell)
  tab = open_with([(2, item(:small, :white, :shell)), (4, red), (5, red)])
  tab.click("Her view")
  expect tab.is_visible("Of all of it, he's proudest of the small white shell.")
}

test "nightfall brings back the stage, where he can be watched" {
  tab = open_with([])
  tab.click("Her view")
  expect tab.is_visible("There's hardly anything to look at yet.")
  tab.click("Let night fall")
  expect tab.count(css(".stage.night")) == 1
}

fn holds(outer: BoundingBox, inner: BoundingBox) -> Bool {
  // Layout rounds to a fraction of a pixel.
  (across, down) = (inner.x - outer.x, inner.y - outer.y)
  across > -0.1
    and across + inner.width < outer.width + 0.1
    and down > -0.1
    and down + inner.height < outer.height + 0.1
}

test "the caption hides neither the front row nor the glow" {
  set_time_limit(120s)
  is_crowded = each(false, true)
  tab = open_with(
    if is_crowded {
      List.filled_by(8, spot => (Place(spot), item(:large, :white, :shell)))
    } else {
      [
        (3, item(:small, :white, :feather)),
        (4, item(:small, :red, :shell)),
        (24, item(:small, :blue, :shell)),
      ]
    }
  )
  tab.click("Her view")
  expect tab.count(css(".sight")) == if is_crowded { 8 } else { 3 }
  if not is_crowded {
    expect tab.is_visible("Of all of it, he's proudest of the small white feather.")
    expect tab.count(css(".sight:has(.tint-white) .halo")) == 1
  }

  for (wide, tall) in [(900, 700), (960, 950), (1024, 768), (1280, 600), (932, 430), (390, 800)] {
    tab.resize(wide, tall)
    (caption, panel) = (tab.bounding_box(css(".caption")), tab.bounding_box(role(:tabpanel)))
    for sight in tab.bounding_boxes(css(".sight")) {
      expect not sight.overlaps(caption) and holds(panel, sight)
    }
  }
}

test "in any window, every caption is whole and outside every picture" {
  set_time_limit(120s)
  outlook = each("Her view", "Young males", "Diary")
  tab = open_season(on_day(6, 1))
  tab.click(outlook)

  // The layout changes between 896 and 897 pixels, and the picture stops growing at 1,012 high.
  for wide in [320, 600, 896, 897, 992, 1100, 1366, 2560] {
    for tall in [320, 700, 850, 1440] {
      tab.resize(wide, tall)
      captions = tab.bounding_boxes(css(".caption, figcaption"))
      pictures = tab.bounding_boxes(css(".scene, figure svg"))
      expect not captions.any(caption => pictures.any(picture => picture.overlaps(caption)))

      // The other tabs are lists, which may scroll.
      if outlook == "Her view" {
        panel = tab.bounding_box(role(:tabpanel))
        expect holds(panel, captions[0]) and holds(panel, pictures[0])
        expect pictures[0].width > 0.75 * panel.width
      }
    }
  }
}
