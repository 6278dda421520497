test "a smooth slope and a hard edge both come out as if every pixel had been looked at" {
  (width, height) = each((1, 1), (9, 6), (10, 7))
  for at, pixel in fill_in(width, height, slope_with_edge) {
    expect pixel.r.is_near(slope_with_edge(at % width, at / width).r, 0.0001)
  }
}

fn slope_with_edge(x: Int, y: Int) -> Rgba {
  shading.gray(F32(x + y) / 100.0 + (if x > y + 2 { 0.5 } else { 0.0 })).opaque()
}
