// Paints the wanderers. A thousand moving shapes are too many for SVG, so they go on a canvas.
import browser
import math { tau }
import ../state/essay
import ../state/pacing
import ../state/wanderers
import ./farm_drawing
import ./flight
import ./geometry { Point }

// The canvas has this many pixels to each of the map's units.
const sharpness = 2.0

// These match --lantern and --jump in style.css.
const lantern = "#ffc561"
const jumping = "#62dcea"

pub view Dots() {
  <canvas
    width="{geometry.width * sharpness}"
    height="{geometry.height * sharpness}"
    class.lone={essay.chapter == :walk}
    aria-hidden="true"
    on.mount={await animate(element)}
  ></canvas>
}

fn animate(canvas: HTMLCanvasElement) {
  pen = canvas.get_context("2d") else return
  pen.scale(sharpness, sharpness)
  loop {
    trip = wanderers.trips
    await fly(pen, trip)
    await until wanderers.trips != trip
  }
}

// Ends when everyone has landed, or when they're sent somewhere else.
fn fly(pen: CanvasRenderingContext2D, trip: Int) {
  if Window.matches_media("(prefers-reduced-motion: reduce)") {
    paint(pen, 1.0)
    return
  }

  duration = F64(pacing.pace.ms())
  began = await Window.next_frame()
  var elapsed = 0.0
  while wanderers.trips == trip {
    paint(pen, elapsed)
    if elapsed >= 1.0 { return }
    now = await Window.next_frame()
    elapsed = (now - began) / duration
  }
}

fn paint(pen: CanvasRenderingContext2D, elapsed: F64) {
  pen.clear_rect(0, 0, geometry.width, geometry.height)
  var readers = List<Point>(), jumpers = List<Point>()
  for wanderer in wanderers.dots.wanderers {
    at = flight.position(wanderer, elapsed, farm_drawing.for_dots)
    is_in_air = 0.0 < flight.progress(wanderer, elapsed) < 1.0
    if wanderer.way == :jump and is_in_air { jumpers.push(at) } else { readers.push(at) }
  }

  if wanderers.dots.wanderers.size == 1 {
    fill_discs(pen, readers, 17.0, "{lantern}40")
    fill_discs(pen, readers, 9.0, lantern)
  } else {
    fill_discs(pen, readers, 1.7, lantern)
    fill_discs(pen, jumpers, 2.1, jumping)
  }
}

fn fill_discs(pen: CanvasRenderingContext2D, centers: [Point], radius: F64, color: Str) {
  pen.fill_style = color
  for at in centers {
    pen.begin_path()
    pen.arc(at.x, at.y, radius, 0, tau)
    pen.fill()
  }
}
