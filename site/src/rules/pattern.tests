import ./designs

test "the panes of every design fill the arch, and each has one spot" {
  for design in designs.all() {
    panes = design.panes()
    expect panes.sum(pane => pane.outline.area()) == arch().area()
    expect Set.of(panes.map(pane => pane.outline.edges)).size == panes.size
  }
}

test "every template lies on the sheet with 8 mm to spare, and turns back into its pane" {
  for design in designs.all() {
    for pane in design.panes() {
      for place in pane.template.corners() {
        expect place.x.abs() < 105 - 8 and place.y.abs() < 75 - 8
        expect pane.outline.distance_to(place.rotate(direction(pane.turn)) + pane.center).abs()
          < 0.1
      }
    }
  }
}

test "an arc that turns right bulges to the left of its chord" {
  places = from(-50, 0).to(50, 0, turn: 180).places
  expect places.all(place => (place.length() - 50).abs() < 0.01 and place.y < 0.01)
}
