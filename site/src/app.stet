import browser
import ./game
import ./scene/scene

fn animate(canvas: HTMLCanvasElement) {
  pen = canvas.get_context("2d") else return
  var last_frame = await Window.next_frame()
  loop {
    scene.draw(canvas, pen, game.season, game.night, game.seconds)
    now = await Window.next_frame()
    game.pass_time(now - last_frame)
    last_frame = now
  }
}

view Page() {
  <main class="dark">
    <canvas role="img" aria-label="The field" on.mount={await animate(element)}></canvas>
    <aside>
      <h1>"Frost, Sun and Footsteps"</h1>
      <button class="primary" on.click={game.begin_day()}>"Begin day 1"</button>
    </aside>
  </main>
}
