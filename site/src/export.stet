// The drawing as an SVG file. It has the ink, and none of the guesses.
import markup
import ./geometry { sheet_height, sheet_width }
import ./paths
import ./stroke { Stroke }
import ./subjects { Tint, Wash }

fn wash_path(wash: Wash) -> Html {
  "<path d='{paths.polyline(wash.curve)}' fill='{wash.tint.css}'/>\n"
}

fn stroke_path(stroke: Stroke) -> Html {
  color = stroke.pen.color.css
  "<path d='{paths.ribbon(stroke)}' fill='{color}' stroke='{color}' stroke-width='{paths.edging(stroke)}'/>\n"
}

pub fn svg(washes: [Wash], ink: [Stroke]) -> Text {
  picture: Html = """
    <svg xmlns='http://www.w3.org/2000/svg' viewBox='0 0 {sheet_width} {sheet_height}'
      width='1200' height='800' stroke-linecap='round' stroke-linejoin='round'>
    <rect width='{sheet_width}' height='{sheet_height}' fill='{Tint.paper.css}'/>
    {washes.map(wash_path)}{ink.map(stroke_path)}</svg>
    """
  picture.text()
}
