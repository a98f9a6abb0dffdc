// A canvas that's watched, since the browser wipes every canvas when it resets its graphics.
import browser
import ./pen { Pen }

// It changes whenever its canvas has been wiped, so whatever follows it paints again.
pub type Easel { canvas: HTMLCanvasElement, wipes: Int }

// Hands over the canvas now, and again each time that it comes back empty. Nothing else makes an
// Easel, and every picture's pen comes from one, so none is painted without being watched.
pub fn watch(canvas: HTMLCanvasElement, when_empty: fn(Easel)) {
  var wipes = 0
  loop {
    when_empty(Easel { canvas, wipes })
    _ = await canvas.next_contextrestored()
    wipes += 1
  }
}

pub fn Easel.width(self) -> Int { @canvas.width }
pub fn Easel.height(self) -> Int { @canvas.height }

// Clears the canvas, and gives a pen that has no settings left over.
pub fn Easel.fresh_pen(self) -> Pen? {
  pen = try @canvas.get_context("2d")
  pen.reset()
  pen
}
