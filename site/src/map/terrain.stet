// Paints the sea and the islands, which only change with the window's size.
import browser
import ../rules/cities { map_height, map_width }
import ./islands { Outline }
import ./drawing { Pen, add_outline, flood }

// There's one for each of the islands' contours, from the coast up.
const land_colors = ["#3c6f5f", "#467a63", "#548669", "#6a9573"]

const shallows_widths = [76, 48, 26, 10]
const grid_spacing = 100

pub fn paint(pen: Pen) {
  paint_sea(pen)
  begin_outlines(pen, islands.contours(0))
  pen.stroke_style = "rgb(90 200 215 / 0.075)"
  for width in shallows_widths {
    pen.line_width = width
    pen.stroke()
  }

  pen.stroke_style = "#c9c79b"
  pen.line_width = 2.4
  pen.stroke()
  pen.save()
  pen.clip()
  for level, color in land_colors {
    begin_outlines(pen, islands.contours(level))
    pen.fill_style = color
    pen.fill()
  }

  pen.restore()
}

fn paint_sea(pen: Pen) {
  (x, y) = (map_width / 2.0, map_height / 2.0)
  water = pen.create_radial_gradient(x, y, 60, x, y, map_width * 0.7)
  water.add_color_stop(0, "#17506f")
  water.add_color_stop(1, "#0d2c4a")
  pen.fill_style = water
  flood(pen)

  pen.fill_style = "rgb(255 255 255 / 0.05)"
  for offset in -1000..=2000 by grid_spacing {
    pen.fill_rect(offset, -1000, 1, 3000)
    pen.fill_rect(-1000, offset, 3000, 1)
  }
}

fn begin_outlines(pen: Pen, outlines: [Outline]) {
  pen.begin_path()
  for outline in outlines { add_outline(pen, outline) }
}
