test "every pane is filled with a gradient that's defined" (glass: Glass, x: i16, y: i16) {
  var sheet = Sheet()
  sheet.pane(shape.diamond(shape.spot(F64(x), F64(y)), 3.0, 4.0), glass)
  id = (sheet.svg.text().cut('#').1 else panic("no fill")).cut(')').0
  expect id.starts_with(glass.name)
  expect gradients().text().contains("id='{id}'")
}

test "only ruby is red" {
  for glass in Glass.all {
    color = glass.lightened(0.0)
    expect (color.red() > 150 and color.green() < 100) == (glass == :ruby)
  }
}

test "lettering is escaped" {
  var sheet = Sheet()
  sheet.letter("salt & <vinegar>", shape.spot(0.0, 0.0), 10.0)
  expect sheet.svg.text().contains(">salt &amp; &lt;vinegar&gt;</text>")
}
