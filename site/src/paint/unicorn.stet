// A unicorn that faces right, with its origin on the ground below its middle.
import browser
import ./pen { Pen, Stamp, line, oval, shape }

const coat = "#fbf8ff"
const shaded_coat = "#d6cdee"
const ink = "#3b2c66"

pub const rainbow = ["#ff7eb6", "#ffb35c", "#ffe66e", "#74e0a8", "#6cc4ff", "#a98bff"]

pub type Eye = open | straining | happy

// `bow` goes from 0, with the head up, to 1, with the horn level. `kick` and `swish` swing the legs
// and the tail, in radians. `first_color` is where in the rainbow the mane starts.
pub data Posture {
  bow: F64 = 0.0,
  kick: F64 = 0.0,
  swish: F64 = 0.0,
  eye: Eye = :open,
  first_color: Int = 0,
}

// The radians between a raised horn and a level one.
const horn_angle = 1.13

// Where the horn's base is when the head is bowed.
pub const brow_x = 102.0
pub const brow_y = -92.0

pub fn draw(pen: Pen, posture: Posture) {
  draw_tail(pen, posture)
  draw_leg(pen, shaded_coat, -22.0, -0.5 * posture.kick)
  draw_leg(pen, shaded_coat, 36.0, -0.45 * posture.bow + 0.2 * posture.kick)
  (head_x, head_y) = head_position(posture)
  draw_mane(pen, posture)
  line(pen, coat, 35.0, "M26 -70L{head_x - 4.0} {head_y + 4.0}")
  oval(pen, shaded_coat, 0.0, -60.0, 52.0, 32.0)
  oval(pen, coat, 0.0, -64.0, 53.0, 30.0)
  draw_leg(pen, coat, -33.0, posture.kick)
  draw_leg(pen, coat, 24.0, -0.35 * posture.bow - 0.2 * posture.kick)

  pen.save()
  move_to_head(pen, posture)
  draw_head(pen, posture)
  pen.restore()
}

// The stamp is of a horn that points right, and is drawn at half its size.
pub fn draw_horn(pen: Pen, posture: Posture, horn: Stamp) {
  pen.save()
  move_to_head(pen, posture)
  pen.rotate(-horn_angle)
  pen.translate(22, 0)
  pen.scale(0.5, 0.5)
  horn.press(pen, 60.0, 0.0)
  pen.restore()
}

// A knitted cover for the horn, whose ridges may be the answer to a waiting oak's last hole.
pub fn draw_cosy(pen: Pen, posture: Posture) {
  pen.save()
  move_to_head(pen, posture)
  pen.rotate(-horn_angle)
  for band in 0..6 {
    (x, half) = (20.0 + 10.0 * F64(band), 10.0 - 1.3 * F64(band))
    wool = if band % 2 == 0 { "#e2485f" } else { "#fff3e0" }
    shape(pen, wool, "M{x} {-half}l10.5 1.3V{half - 1.3}l-10.5 1.3Z")
  }

  oval(pen, "#e2485f", 83.0, 0.0, 7.0, 7.0)
  pen.restore()
}

fn head_position(posture: Posture) -> (F64, F64) {
  (54.0 + 26.0 * posture.bow, -118.0 + 26.0 * posture.bow)
}

fn move_to_head(pen: Pen, posture: Posture) {
  (x, y) = head_position(posture)
  pen.translate(x, y)
  pen.rotate(horn_angle * posture.bow)
}

fn draw_head(pen: Pen, posture: Posture) {
  shape(pen, coat, "M-21 -10Q-30 -30 -20 -42Q-6 -34 -4 -20Z")
  shape(pen, "#ffb9d8", "M-18 -18Q-23 -29 -19 -35Q-11 -30 -10 -21Z")
  oval(pen, coat, 0.0, 0.0, 25.0, 24.0)
  line(pen, coat, 31.0, "M4 4L24 14")
  oval(pen, "#ffdcec", 29.0, 16.0, 13.5, 14.5)
  oval(pen, "#c987ad", 34.0, 11.0, 2.0, 2.4)
  oval(pen, "rgb(255 126 182 / 0.4)", -1.0, 11.0, 6.5, 4.5)
  line(
    pen,
    "#c987ad",
    1.6,
    if posture.eye == :straining { "M21 25q4 -4 9 -1" } else { "M20 21q4 6 11 4" },
  )
  draw_eye(pen, posture.eye)
  shape(pen, color(posture, 0), "M-13 -21Q-2 -33 10 -23Q8 -12 -6 -10Q0 -17 -13 -21Z")
}

fn draw_eye(pen: Pen, eye: Eye) {
  match eye {
    :straining => line(pen, ink, 2.2, "M3 -6L12 0L3 3")
    :happy => line(pen, ink, 2.2, "M3 1Q8 -7 13 1")
    :open => {
      oval(pen, ink, 8.0, -1.0, 4.2, 5.2)
      oval(pen, "#fff", 9.2, -3.0, 1.6, 1.6)
    }
  }
}

fn draw_leg(pen: Pen, fur: Str, x: F64, swing: F64) {
  pen.save()
  pen.translate(x, -52)
  pen.rotate(swing)
  shape(pen, fur, "M-14 -6H14L8.5 43H-8.5Z")
  shape(pen, "#9a7fd6", "M-8.5 42H8.5L10.5 52H-10Z")
  pen.restore()
}

fn draw_mane(pen: Pen, posture: Posture) {
  (head_x, head_y) = head_position(posture)
  (top_x, top_y) = (head_x - 20.0 + 12.0 * posture.bow, head_y - 12.0 - 9.0 * posture.bow)
  for i in reverse 0..5 {
    share = F64(i) / 4.0
    (x, y) = (top_x + (10.0 - top_x) * share, top_y + (-92.0 - top_y) * share)
    oval(pen, color(posture, i), x - 2.0 * posture.swish, y, 13.0, 12.0)
  }
}

fn draw_tail(pen: Pen, posture: Posture) {
  pen.save()
  pen.translate(-48, -76)
  pen.rotate(posture.swish)
  for i in 0..4 {
    lock = F64(i)
    line(
      pen,
      color(posture, i),
      8.0,
      "M0 {2.0 * lock}C{-34.0 + 6.0 * lock} {-20.0 + 6.0 * lock} {-22.0 + 6.0 * lock} {26.0 + 2.0 * lock} {-44.0 + 7.0 * lock} {32.0 + 5.0 * lock}",
    )
  }

  pen.restore()
}

fn color(posture: Posture, index: Int) -> Str {
  rainbow[(posture.first_color + index) % rainbow.size]
}
