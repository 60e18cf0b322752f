import ./frost
import ./grammar { Starter }

fn areas(panes: [Polygon]) -> List<F64> { panes.map(pane => area(pane)).sorted_by(size => size) }

fn hotness(pane: [Spot]) -> Int {
  heat.find_where(step => step.1 == color(pane)) else heat.size
}

fn has_on_edge(pane: [Spot], point: Spot) -> Bool {
  for at, corner in pane {
    next = pane[(at + 1) % pane.size]
    detour = (point - corner).length() + (next - point).length() - (next - corner).length()
    if detour < 1e-6 { return true }
  }

  false
}

test "an unbroken seal is all blue" {
  expect unbroken(0.0, 0.0, 480.0, 240.0).all(pane => color(pane) is :cobalt | :sapphire | :azure)
}

test "a branch cuts what it runs through, and bars its tip" {
  var panes: List<Polygon> = [shape.rectangle(0.0, 0.0, 100.0, 100.0)]
  cut(edit panes, spot(20.0, 0.0), spot(20.0, 30.0))
  expect areas(panes) == [600.0, 2_400.0, 7_000.0]
  cut(edit panes, spot(20.0, 0.0), spot(20.0, 30.0))
  expect panes.size == 3
  cut(edit panes, spot(40.0, 30.0), spot(40.0, 99.0))
  expect areas(panes) == [600.0, 2_400.0, 2_800.0, 4_200.0]
}

test "a smaller pane is never cooler" {
  for size in 1..5_000 {
    pane = shape.rectangle(0.0, 0.0, 1.0, F64(size))
    expect hotness(pane) >= hotness(shape.rectangle(0.0, 0.0, 1.0, F64(size + 1)))
  }
}

test "branches only divide the glass, and become its edges" (starter: Starter, seed: Int) {
  set_time_limit(120s)
  var panes = unbroken(0.0, 0.0, 480.0, 240.0)
  for split in frost.grow(starter.grammar(), seed).first_items(60) {
    from = spot(F64(split.branch.from.x), F64(split.branch.from.y))
    to = spot(F64(split.branch.to.x), F64(split.branch.to.y))
    for pane in panes {
      parts = divide(pane, from, to) else continue
      expect (areas(parts).sum() - area(pane)).abs() < 1e-6
      expect parts.all(part => part.size >= 3 and hotness(part) >= hotness(pane))
    }

    cut(edit panes, from, to)
    expect panes.any(pane => has_on_edge(pane, from.mix(to, 0.37)))
  }

  expect (areas(panes).sum() - 480.0 * 240.0).abs() < 1e-3
}
