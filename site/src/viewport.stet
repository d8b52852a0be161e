// The part of the chart that's in its frame.
import page
import extra/zoomable { Zoom, Zoomable }
import ./grid { Point }

var zoom = Zoom()

pub live magnification = @zoom.scale

pub view Viewport(children: view()) {
  <Zoomable label="Chart of the salt eaten" zoom={edit @zoom} most={5.0}>children()</Zoomable>
}

pub fn frame_on_screen() -> page.Rect {
  page.rect(".zoomable-frame") else panic("it's always drawn")
}

pub fn show_all() { @zoom = Zoom() }

// This stops short where the frame would go past the chart's edge.
pub fn center_on(point: Point) {
  half_frame = 0.5 / @zoom.scale
  x = (F64(point.x) / F64(grid.width)).clamp(half_frame, 1.0 - half_frame)
  y = (F64(point.y) / F64(grid.height)).clamp(half_frame, 1.0 - half_frame)
  @zoom = Zoom(@zoom.scale, x, y)
}
