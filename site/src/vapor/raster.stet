// Fills in a picture without looking at every pixel of its smooth parts.
import shading { Rgba, transparent }

// Colors that are this close in every channel have nothing between them worth a look.
const tolerance: F32 = 0.035

// Looks at every other pixel of every other row. Each of the rest is blended from the two beside
// it if they're alike, and looked at if they aren't.
pub fn fill_in(width: Int, height: Int, look: fn(Int, Int) -> Rgba) -> List<Rgba> {
  var pixels = List.filled(width * height, transparent)
  for y in 0..height by 2 {
    for x in 0..width by 2 { pixels[y * width + x] = look(x, y) }
    for x in 1..width by 2 {
      at = y * width + x
      guess = if x + 1 < width { blend(pixels[at - 1], pixels[at + 1]) } else { none }
      pixels[at] = guess else look(x, y)
    }
  }

  for y in 1..height by 2 {
    for x in 0..width {
      at = y * width + x
      guess = if y + 1 < height { blend(pixels[at - width], pixels[at + width]) } else { none }
      pixels[at] = guess else look(x, y)
    }
  }

  pixels
}

fn blend(a: Rgba, b: Rgba) -> Rgba? {
  difference = max((a - b).xyz().max_abs_component(), (a.a - b.a).abs())
  if difference < tolerance { a.mix(b, 0.5) } else { none }
}
