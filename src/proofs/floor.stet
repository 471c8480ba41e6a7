// Why the panels share out the feet and the wheels.
part of floor

proof fn has_one_panel(foot: Foot, layout: Layout, panels: [Panel]) {
  require any placed in layout.feet { identical(placed, foot) }
  require are_all_panels(layout, panels)
  claim stands_only_on(foot, panels, layout.place_of(foot.panel))

  // A second copy of the foot would overlap the first.
  prove layout.feet.count_of(foot) == 1
}

// How much of the stretch from `low` to `high` comes before an edge.
spec fn before_edge(low: Int, high: Int, edges: [Mm], number: Int) -> Int {
  edge = edges.get(number) else return high - low
  min(max(edge.units, low), high) - low
}

// The area that's on the panels before this one: whole rows, and then the start of its own.
spec fn area_before(wheel: Edges, layout: Layout, column: Int, row: Int) -> Int {
  below = before_edge(wheel.south, wheel.north, layout.rows.edges, row)
  height = before_edge(wheel.south, wheel.north, layout.rows.edges, row + 1) - below
  (wheel.east - wheel.west) * below
    + before_edge(wheel.west, wheel.east, layout.columns.edges, column) * height
}

proof fn adds_its_part(wheel: Edges, layout: Layout, panel: Panel) {
  require wheel.west < wheel.east, wheel.south < wheel.north, is_cut_from(layout, panel)
  claim area_before(wheel, layout, panel.id.column + 1, panel.id.row)
    == area_before(wheel, layout, panel.id.column, panel.id.row)
      + wheel.common(panel.area.edges()).area()

  part = wheel.common(panel.area.edges())
  prove max(part.east - part.west, 0)
    == before_edge(wheel.west, wheel.east, layout.columns.edges, panel.id.column + 1)
      - before_edge(wheel.west, wheel.east, layout.columns.edges, panel.id.column)
  prove max(part.north - part.south, 0)
    == before_edge(wheel.south, wheel.north, layout.rows.edges, panel.id.row + 1)
      - before_edge(wheel.south, wheel.north, layout.rows.edges, panel.id.row)
}

spec fn is_on_slab(wheel: Edges, layout: Layout) -> Bool {
  (xs, ys) = (layout.columns.edges, layout.rows.edges)
  xs[0].units <= wheel.west < wheel.east <= xs[xs.size - 1].units
    and ys[0].units <= wheel.south < wheel.north <= ys[ys.size - 1].units
}

spec fn are_all_panels(layout: Layout, panels: [Panel]) -> Bool {
  panels.size == layout.columns.count() * layout.rows.count() and every number, panel in panels {
    is_cut_from(layout, panel) and layout.place_of(panel.id) == number
  }
}

proof fn adds_up_to(
  wheel: Edges,
  layout: Layout,
  panels: [Panel],
  column: Int,
  row: Int,
  count: Int,
) {
  require is_on_slab(wheel, layout), are_all_panels(layout, panels)
  require 0 <= column <= layout.columns.count(), 0 <= row
  require count == row * layout.columns.count() + column, 0 <= count <= panels.size
  decreases (row, column)
  claim panels[..count].sum(panel => wheel.common(panel.area.edges()).area())
    == area_before(wheel, layout, column, row)

  if column > 0 {
    adds_up_to(wheel, layout, panels, column - 1, row, count - 1)
    prove panels[count - 1].id.row == row
    adds_its_part(wheel, layout, panels[count - 1])
  } else if row > 0 {
    adds_up_to(wheel, layout, panels, layout.columns.count(), row - 1, count)
  }
}

proof fn panels_cover(wheel: Edges, layout: Layout, panels: [Panel]) {
  require is_on_slab(wheel, layout), are_all_panels(layout, panels)
  claim is_shared_out(wheel, panels)

  adds_up_to(wheel, layout, panels, 0, layout.rows.count(), panels.size)
}

proof fn has_panel_at(area: Rect, layout: Layout, panels: [Panel]) {
  require layout.columns.has_span(area.x), layout.rows.has_span(area.y)
  require panels.map(panel => panel.id) == layout.panels()
  require every panel in panels { is_cut_from(layout, panel) }
  claim any panel in panels { panel.area == area }

  (xs, ys) = (layout.columns.edges, layout.rows.edges)
  prove every column in 0..xs.size - 1 {
    every row in 0..ys.size - 1 {
      panels.get(layout.place_of(PanelId { column, row }))?.id == PanelId { column, row }
    }
  }
}
