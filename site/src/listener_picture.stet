// The listener, across the table. She's drawn in a square of 300, with the table's edge at 264.
import browser
import vectors { vec2 }
import ./conversation { Mood }
import ./surface { Pen, Surface, fill_circle, fill_path, stroke_path }

const skin = "#d9a077"
const hair = "#43283a"
const cardigan = "#dd6a55"

// `tilt` is the angle of her head, which the caller eases toward `tilt_for`.
pub fn paint_listener(surface: Surface, mood: Mood, tilt: F64) {
  Surface { pen, width, .. } = surface
  sway = surface.sway()
  breath = 1.2 * (sway * 1.3).sin()
  pen.scale(width / 300.0, width / 300.0)
  paint_body(pen)

  pen.save()
  pen.translate(150, 160.0 + breath)
  pen.rotate(tilt)
  pen.translate(-150, -160)
  paint_head(pen)
  paint_face(pen, mood, is_blinking: sway.floor_mod(4.3) > 4.15)
  pen.restore()

  paint_arms(pen)
}

pub table tilt_for(mood: Mood) -> F64 {
  :listening => -0.05
  :guessing  => 0.13
  :pleased   => -0.12
  :sorry     => 0.03
  :patient   => 0.07
}

fn paint_body(pen: Pen) {
  fill_path(pen, "M68 264Q62 188 124 174H176Q238 188 232 264z", cardigan)
  fill_path(pen, "M124 174H176Q172 230 166 264H134Q128 230 124 174z", "#fdf4df")
  fill_path(pen, "M135 140V176Q150 198 165 176V140z", "#c98d66")
}

fn paint_head(pen: Pen) {
  stroke_path(pen, "M146 20L208 44", "#e9b040", 5.0)  // A pencil holds up her hair.
  fill_path(pen, "M174 14a23 23 0 1 0 .1 0z", hair)
  fill_path(pen, "M99 110Q88 44 150 42Q212 44 202 110Q204 140 186 146H114Q96 140 99 110z", hair)
  fill_path(pen, "M108 100Q108 62 150 62T192 100Q192 156 148 160Q108 156 108 100z", skin)
  fill_path(pen, "M104 108Q100 52 150 52T196 112Q178 98 164 70Q142 94 104 108z", hair)
  fill_circle(pen, vec2(191.0, 132.0), 4.5, "#f2c46d")
}

// Her eyebrows, and then her mouth.
table expression(mood: Mood) -> (Str, Str) {
  :listening => ("M119 105q7-4 14-2M155 102q7-3 14 2", "M135 141q10 7 21-1")
  :guessing  => ("M119 104q7-4 14-2M155 97q7-6 14 1", "M145 139a4 4.5 0 1 0 .1 0z")
  :pleased   => ("M119 103q7-5 14-2M155 100q7-4 14 2", "M131 138q14 15 29-1z")
  :sorry     => ("M119 106q8-1 14-6M155 100q6 5 14 6", "M137 144q8-3 17-1")
  :patient   => ("M119 105q7-3 14-3M155 102q7-1 14 3", "M137 142q8 4 17-1")
}

fn paint_face(pen: Pen, mood: Mood, is_blinking: Bool) {
  (brows, mouth) = expression(mood)
  for x in [120.0, 171.0] {
    fill_circle(pen, vec2(x, 131.0), 8.0, "rgb(221 106 85 / 0.4)")
  }

  stroke_path(pen, "M143 117q-7 12 1 14", "#a86a4c", 2.5)
  stroke_path(pen, brows, hair, 2.5)
  stroke_path(pen, mouth, "#8c3530", 3.0)
  if mood == :pleased or is_blinking {
    stroke_path(pen, "M121 117q6-5 11 0M156 117q6-5 11 0", hair, 2.8)
  } else {
    for x in [126.0, 161.0] { fill_circle(pen, vec2(x, 116.0), 3.8, hair) }
  }
}

fn paint_arms(pen: Pen) {
  stroke_path(pen, "M86 214Q66 250 62 272L112 272M214 214Q234 250 238 272L188 272", "#cc5a47", 33.0)
  fill_path(pen, "M128 238H172V280q0 10-10 10H138q-10 0-10-10z", "#6fa79b")
  fill_path(pen, "M128 238a22 5 0 1 0 44 0a22 5 0 1 0-44 0z", "#4d7f76")
  stroke_path(pen, "M120 270L132 266M180 270L168 266", skin, 23.0)
}
