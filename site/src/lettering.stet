// How large the chart's words are. They grow when the chart is drawn small, as on a phone.
import page
import ./grid
import ./viewport

const usual_size = 26
const largest_size = 54
const readable_pixels = 12.0

var frame_width = F64(grid.width)

// This is in the chart's units.
pub live size = (
  readable_pixels * F64(grid.width) / (@frame_width * viewport.magnification)
).to_int_clamped(usual_size, largest_size)

pub live scale = F64(@size) / F64(usual_size)

task measure {
  await page.watch_rect(".zoomable", rect => {
    if rect is some(frame) { @frame_width = max(frame.width, 1.0) }
  })
}
