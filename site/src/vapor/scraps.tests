import ../paint/camera { Camera }

// Some way above the horizon, which is at row 237.
const rows_of_sky = 220

// Whether each pixel of the sky shows a scrap, row by row.
fn scraps_across(width: Int, sun_elevation: F32 = 60) -> List<List<Bool>> {
  camera = Camera { width, height: 300, x: 0.0, distance: 20_000.0, scale: 0.01 }
  (blotches, colors) = (Tile.blotched(), Palette.at(sun_elevation))
  List.filled_by(rows_of_sky, y => List.filled_by(width, x => {
    scraps_on(camera.steady_ray(F64(x), F64(y)), blotches, colors).a > 0.22
  }))
}

fn area_of(picture: [List<Bool>]) -> Int { picture.sum(row => row.count(it => it)) }

// How far a line stays in a scrap, on average, if it goes this far right and down at each step.
fn run_in(picture: [List<Bool>], right: Int, down: Int) -> F64 {
  var ends = 0
  for y in down..picture.size {
    for x in right..picture[y].size {
      if picture[y][x] != picture[y - down][x - right] { ends += 1 }
    }
  }

  2.0 * F64(area_of(picture)) / F64(ends)
}

// The area of each piece of cloud that touches no other.
fn pieces_of(take picture: List<List<Bool>>) -> List<Int> {
  var areas = List<Int>()
  for y in 0..picture.size {
    for x in 0..picture[y].size {
      var area = 0, waiting: List<(Int, Int)> = [(x, y)]
      while waiting.pop() is some((column, row)) {
        if picture.get(row)?.get(column) != true { continue }
        picture[row][column] = false
        area += 1
        waiting.extend([(column - 1, row), (column + 1, row), (column, row - 1), (column, row + 1)])
      }

      if area > 0 { areas.push(area) }
    }
  }

  areas
}

test "separate scraps cover about two tenths of the sky, in a picture of any shape" {
  set_time_limit(2m)
  width = each(220, 360, 720)
  pieces = pieces_of(scraps_across(width))
  expect 16 <= pieces.sum() * 100 / (width * rows_of_sky) <= 24
  expect pieces.count(area => area > 20) > width / 10
  expect pieces.all(area => area < pieces.sum() / 4)
}

test "the scraps recede to the horizon" {
  set_time_limit(2m)
  picture = scraps_across(720)
  [near, middle, far] =
    [0, 100, 190].map(top => run_in(picture[top..top + 30], 1, 0)) else panic("there are three")
  expect near > 1.3 * middle and middle > 1.3 * far and far > 1.0
}

test "the light doesn't move a scrap by a pixel" {
  set_time_limit(2m)
  expect scraps_across(220, sun_elevation: each(1.0, -30.0)) == scraps_across(220)
}
