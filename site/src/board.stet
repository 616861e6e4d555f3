// The map, which is a canvas.
import browser
import ./circuit { Circuit }
import ./paint/screen { Screen }

fn animate(canvas: HTMLCanvasElement, circuit: Circuit) {
  var screen = Screen(canvas)
  loop {
    _ = screen.begin_frame(circuit)
    _ = await Window.next_frame()
  }
}

pub view Board(circuit: Circuit) {
  <div class="board">
    <canvas
      role="img"
      aria-label="The canal circuit"
      on.mount={await animate(element, circuit)}
    ></canvas>
  </div>
}
