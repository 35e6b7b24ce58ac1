// The canvas, which is painted again whenever the game or the window changes.
import browser
import ./game
import ./paint_beans { paint_beans }
import ./paint_patio { paint_ground, paint_rake }
import ./patio
import ./pose
import ./recipe { Lean }
import ./scene
import ./wheel

live seats = wheel.seat_beans(game.dealt)
live is_sorted = game.phase == :revealed and game.sort_time == pose.sorting_time

pub view Stage() {
  task repaint {
    restart on game.phase, game.look_time, game.sort_time, game.guess, game.lens

    await next_draw()
    loop {
      paint(document.element("canvas#patio"))
      await Window.wait_for(["resize"])
    }
  }

  // On a small screen, the button that starts a look may have been scrolled to.
  task bring_into_view {
    run while game.phase == :looking

    await next_draw()
    Window.scroll_into_view("patio")
  }

  <div class="stage">
    <canvas id="patio" role="img" aria-label={description()}></canvas>
    if @is_sorted { <WheelLabels/> }
  </div>
}

view WheelLabels() {
  live labeled =
    Lean.all.filter(way => game.dealt_for is none or wheel.is_as_labeled(game.dealt, @seats, way))

  <div class="labels">
    if @labeled.has(:pale_green) {
      <span class="corner top left">"Paler, " <br/> "greener"</span>
    }
    if @labeled.has(:straw) {
      <span class="corner top right">"Paler, " <br/> "browner"</span>
    }
    if @labeled.has(:dark_green) {
      <span class="corner bottom left">"Darker, " <br/> "greener"</span>
    }
    if @labeled.has(:brown) {
      <span class="corner bottom right">"Darker, " <br/> "browner"</span>
    }
    <span class="half truth">"True"</span>
    <span class="half yours">"Yours"</span>
  </div>
}

fn description() -> Text {
  count = game.dealt.beans.size
  match game.phase {
    :welcome | :looking => "A patio of {count} coffee beans in shades of green, straw and brown"
    :mixing => "Your bean, with the batch face down around it"
    :revealed => match game.lens {
      some(kind) => "The patio, with only the {kind.name} beans face up"
      none => "The beans, sorted around one whose halves are the true average and your mix"
    }
  }
}

fn paint(canvas: HTMLCanvasElement) {
  pixels = (F64(canvas.client_width) * window.device_pixel_ratio).round()
  if F64(canvas.width) != pixels or F64(canvas.height) != pixels {
    canvas.width = pixels
    canvas.height = pixels
  }

  pen = canvas.get_context("2d") else return
  scale = pixels / F64(patio.side)
  pen.set_transform(scale, 0, 0, scale, 0, 0)
  paint_ground(pen)
  shown = scene.of(game.round, game.look_time, game.sort_time, @seats, game.is_shown)
  paint_beans(pen, shown.beans)
  if shown.rake_x is some(x) { paint_rake(pen, F64(x)) }
  if shown.answer is some(hub) { paint_beans(pen, [hub]) }
}
