// How large the chart's words are. They grow when the chart is drawn small, as on a phone.
import ./grid

const usual_size = 26
const largest_size = 54
const readable_pixels = 12.0

var window_width = Window.size().0
var magnification = 1.0

// This is in the chart's units.
pub live size = (
  readable_pixels * F64(grid.width) / (F64(max(@window_width, 1)) * @magnification)
).to_int_clamped(usual_size, largest_size)

pub live scale = F64(@size) / F64(usual_size)

pub fn follow_zoom(times: F64) { @magnification = times }

task measure {
  loop {
    await Window.wait_for(["resize"])
    @window_width = Window.size().0
  }
}
