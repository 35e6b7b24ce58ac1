// The controls for the player's bean: a pad to drag over, and a slider for each dial.
import browser
import ./game
import ./mix { Axis, full_dial }
import ./paint_beans { css }

pub view Mixer() {
  <form
    class="mixer"
    on.submit={game.lock_in()}
    on.keydown.enter.prevent={if not event.repeat { game.lock_in() }}
  >
    <h2>"Mix the average bean"</h2>
    <Pad/>
    <Slider axis={:warmth} autofocus/>
    <Slider axis={:light}/>
    <button class="primary go">"That's the average"</button>
  </form>
}

view Slider(axis: Axis, ...input) {
  live from = game.guess.turned(axis, 0)
  live to = game.guess.turned(axis, full_dial)

  <div class="slider" style.--from="{@from.shade().color()}" style.--to="{@to.shade().color()}">
    <span aria-hidden="true">{axis.low}</span>
    <input
      type="range"
      aria-label={axis.slider_name()}
      min="0"
      max={full_dial}
      step="10"
      value={Int(game.guess.along(axis))}
      on.input={game.adjust(game.guess.turned(axis, value.clamp(0, full_dial)))}
      ...
    />
    <span aria-hidden="true">{axis.high}</span>
  </div>
}

// The sliders do all that the pad does, so it's hidden from screen readers.
view Pad() {
  // The pointers that are down on the pad, of which the latest moves the bean.
  var held_by = List<Int>()

  fn follow(event: PointerEvent) {
    if @held_by.last() != event.id { return }
    game.adjust(mix.from_fractions(event.x / event.width, 1.0 - event.y / event.height))
  }

  fn let_go(event: PointerEvent) { @held_by.retain(id => id != event.id) }

  <div
    class="pad"
    aria-hidden="true"
    on.pointerdown={
      if event.button == 0 { @held_by.push(event.id) }
      follow(event)
    }
    // This leaves the focus on a slider, so the keys go on working.
    on.mousedown={event.prevent_default()}
    on.pointermove={follow(event)}
    on.pointerup={let_go(event)}
    on.pointercancel={let_go(event)}
  >
    <canvas width={pad_cells} height={pad_cells} on.mount={paint_pad(element)}></canvas>
    <span
      class="thumb"
      style.left="{F64(game.guess.warmth) / 10.0}%"
      style.bottom="{F64(game.guess.light) / 10.0}%"
    ></span>
  </div>
}

// The pad is painted this many pixels across, and the browser stretches it smoothly.
const pad_cells = 40

fn paint_pad(canvas: HTMLCanvasElement) {
  pen = canvas.get_context("2d") else return
  for row in 0..pad_cells {
    for column in 0..pad_cells {
      across = (F64(column) + 0.5) / F64(pad_cells)
      down = (F64(row) + 0.5) / F64(pad_cells)
      pen.fill_style = css(mix.from_fractions(across, 1.0 - down).shade())
      pen.fill_rect(column, row, 1, 1)
    }
  }
}
