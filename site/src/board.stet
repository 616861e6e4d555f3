// The map, which is a canvas.
import browser
import ./circuit { Circuit }
import ./paint/picture
import ./paint/screen { Screen }
import ./scene

fn animate(canvas: HTMLCanvasElement, circuit: Circuit) {
  var screen = Screen(canvas)
  loop {
    seconds = await Window.next_frame() / 1000.0
    brush = screen.begin_frame(circuit) else continue
    picture.paint(brush, scene.at_rest(circuit), seconds)
  }
}

pub view Board(circuit: Circuit) {
  <div class="board">
    <canvas
      role="img"
      aria-label="The canal circuit"
      on.mount={await animate(element, circuit)}
    ></canvas>
  </div>
}
