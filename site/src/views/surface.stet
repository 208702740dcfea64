// The part of the chart that hears the pointer and the keys. One pointer selects, and two zoom.
import extra/gestures { Motion }
import ../chart/viewport
import ../rules/clock { Span }
import ../state/focus
import ../state/project
import ./layers { Band }

// `earlier` is the selection to go back to if the drag comes to nothing.
data Drag { from: Int, earlier: Span? }

fn time_under(event: PointerEvent) -> Int {
  viewport.time_at(focus.window, event.x / max(event.width, 1.0))
}

fn follow(motion: Motion, width: F64) {
  if width <= 0.0 { return }
  focus.pan(-motion.dx / width)
  focus.zoom(motion.scale, motion.x / width)
}

// The plain wheel is left to scroll the page.
fn turn_wheel(event: PointerEvent) {
  motion = gestures.wheel(event)
  if motion.scale == 1.0 and motion.dx.abs() <= motion.dy.abs() { return }
  event.prevent_default()
  follow(motion, event.width)
}

pub view Surface(children: view()) {
  var pointers = gestures.Pointers()
  var drag: Drag? = none

  fn press(event: PointerEvent) {
    if event.button != 0 { return }
    @pointers.press(event)
    if @pointers.count() > 1 {
      abandon_drag()
    } else {
      @drag = Drag { from: time_under(event), earlier: focus.chosen }
    }
  }

  fn move(event: PointerEvent) {
    motion = @pointers.move(event) else return
    if motion.pointer_count > 1 { follow(motion, event.width) }
    if @drag is some(drag) {
      focus.select(viewport.dragged(focus.window, drag.from, time_under(event)))
    }
  }

  fn lift(event: PointerEvent) {
    if @pointers.lift(event) and @drag is not none { focus.click(time_under(event)) }
    @drag = none
  }

  fn abandon_drag() {
    if @drag.take() is some(abandoned) { focus.select(abandoned.earlier) }
  }

  <div
    class="plot"
    role="application"
    tabindex="0"
    aria-label="Flow chart. Arrows move, plus and minus zoom, and Enter selects what's in view."
    on.pointerdown={press(event)}
    on.pointermove={move(event)}
    on.pointerup={lift(event)}
    on.pointercancel={
      @pointers.cancel(event)
      abandon_drag()
    }
    on.wheel={turn_wheel(event)}
    on.keydown={
      if gestures.key(event, 100.0, 100.0) is some(motion) {
        event.prevent_default()
        follow(motion, 100.0)
      }
    }
    on.keydown.enter={focus.select(focus.window)}
    on.keydown.escape={if @drag is none { focus.select(none) } else { abandon_drag() }}
  >
    children()
    if focus.selection is some(steps) {
      <Band class="selection" span={project.readings.span_of(steps)} window={focus.window}/>
    }
  </div>
}
