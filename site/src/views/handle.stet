// The knob by which a handover is dragged along its band, or moved with the arrow keys.
import icons { Icon }
import page
import ../rules/journey { Point }
import ./scale

// `on.preview` has the point under a drag, and none once that's over. Only `on.pick` is final.
pub view Handle(label: Str, point: Point, on.preview: Point?, on.pick: Point) {
  var held: Point? = none

  fn hold(at: Point?) {
    @held = at
    on.preview(at)
  }

  fn follow(client_x: F64) {
    strip = page.rect("#strip") else return
    if @held is not none {
      hold(scale.nearest_point(100.0 * (client_x - strip.x) / strip.width))
    }
  }

  fn drop() {
    at = @held else return
    hold(none)
    on.pick(at)
  }

  <div
    class="handle"
    class.held={@held is not none}
    style.left="{scale.at_point(point)}%"
    role="slider"
    tabindex="0"
    aria-label={label}
    aria-valuemin="0"
    aria-valuemax={Point.all.size - 1}
    aria-valuenow={Int(point)}
    aria-valuetext={point.label}
    on.pointerdown={if event.button == 0 { hold(point) }}
    on.pointermove={follow(event.client_x)}
    on.pointerup={drop()}
    on.pointercancel={hold(none)}
    on.blur={hold(none)}
    on.keydown={
      if event.key == "Escape" { hold(none) }
      if @held is none and point_after_key(point, event.key) is some(next) {
        event.prevent_default()
        on.pick(next)
      }
    }
  >
    <Icon name={icons.chevrons_left_right}/>
  </div>
}

fn point_after_key(point: Point, key: Str) -> Point? {
  match key {
    "ArrowLeft" | "ArrowDown" => Point.all[max(Int(point) - 1, 0)]
    "ArrowRight" | "ArrowUp" => Point.all[min(Int(point) + 1, Point.all.size - 1)]
    "Home" => :works
    "End" => :unloaded
    else => none
  }
}
