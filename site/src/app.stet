import browser
import ./game
import ./panel/day { Day, Legend, Totals }
import ./panel/footer { Footer }
import ./panel/forecast { Forecast }
import ./panel/night { Night }
import ./panel/patches { Patches }
import ./panel/sorting { Sorting }
import ./picking
import ./presses
import ./scene/camera { Camera }
import ./scene/crop
import ./scene/scene

fn animate(canvas: HTMLCanvasElement) {
  pen = canvas.get_context("2d") else return
  var last_frame = await Window.next_frame()
  loop {
    scene.draw(canvas, pen, game.season, game.animation, picking.marked)
    now = await Window.next_frame()
    game.pass_time(now - last_frame)
    last_frame = now
  }
}

// This acts as the pointer lifts, so that a pinch to zoom picks nothing.
fn pick_at(event: PointerEvent) {
  camera = Camera(event.width, event.height)
  if crop.patch_at(camera, event.x, event.y) is some(patch) { picking.pick(patch) }
}

view Page() {
  // The night's panel is long, and Begin and Step are near the top.
  task scroll_back {
    restart on game.season.stage == :night, game.seasons_started

    Window.scroll("panel", 0, 0)
  }

  <main class="dark" on.mount={presses.listen()} on.keydown={presses.run_shortcut(event)}>
    <header>
      <h1>"Frost, Sun and Footsteps"</h1>
      <Forecast/>
    </header>
    <div class="stage">
      <canvas
        role="img"
        aria-label="A ring of twelve patches of potatoes, on a slope below the mountains"
        on.mount={await animate(element)}
        on.pointerdown={presses.down_on_field(event)}
        on.pointerup={if event.button == 0 { pick_at(event) }}
        class.picking={picking.job is not none}
      ></canvas>
      <p class="notice" class.refused={picking.phase is :refused(_)} role="status">
        {picking.notice}
      </p>
      if game.is_paused { <p class="paused">"Paused"</p> }
    </div>
    <aside id="panel" on.scroll={presses.note_scroll()}>
      if game.season.stage is :sorting(harvest) {
        <Sorting harvest={harvest}/>
      } else {
        if game.season.stage == :night { <Night key={game.seasons_started}/> } else { <Day/> }
        if game.has_begun { <Totals/> }
        if game.season.stage == :night { <Patches/> }
        <Legend/>
      }
      <Footer/>
    </aside>
  </main>
}
