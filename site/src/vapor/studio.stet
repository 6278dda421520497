// Turns billows into pixels. The page runs this as Wasm, in a worker.
import ../cloud { Billow }
import ../daylight { Sun }
import ../paint/camera { Camera }
import ../paint/palette { byte }
import ./creases { Creases }
import ./lighting { Lighting }
import ./raster { fill_in }
import ./rays { look }
import ./shadows { shadow_at }
import ./vapor { Vapor }
import ./volume { Volume }

// A cloud at one moment of its growth.
pub data Subject { billows: List<Billow>, base: Int, stature: Int, age: Int }

pub unique type Studio { vapor: Vapor, lighting: Lighting? = none }

export fn open_studio() -> Studio {
  Studio { vapor: Vapor { volume: Volume([], 0, 0), creases: Creases(), lump: 1.0 } }
}

export fn Studio.pose(edit self, subject: Subject) {
  claim @vapor.volume.corner.y == F32(subject.base)

  // No billow is painted before its date, which for a sheet is after its bubble has stalled.
  claim before Volume.add(_, billow, _) {
    subject.billows.has(billow) and billow.time < subject.age
  }

  @vapor.volume = Volume(subject.billows, subject.base, subject.age)
  @vapor.lump = (120.0 + 0.075 * F32(max(subject.stature - subject.base, 0))) / @vapor.volume.cell
  @lighting = none
}

export fn Studio.light(edit self, sun: Sun) {
  // The third rule, in the renderer: light doesn't change the cloud's shape.
  claim identical(@vapor, old @vapor)

  @lighting = Lighting(@vapor, sun)
}

// The red, green, blue and alpha of each pixel in some rows of the camera's picture.
export fn Studio.paint(self, camera: Camera, first_row: Int, rows: Int) -> List<u8> {
  lighting = @lighting else panic("a cloud is lit before it's painted")
  eye = @vapor.volume.place_of(camera.eye())
  pixels = fill_in(camera.width, rows, (column, row) => {
    (x, y) = (F64(column) + 0.5, F64(first_row + row) + 0.5)
    if y < camera.horizon() {
      look(@vapor, lighting, eye, camera.ray(x, y))
    } else {
      shadow_at(@vapor, camera.ground_at(x, y), lighting.toward_light)
    }
  })

  var bytes = List<u8>()
  for color in pixels {
    bytes.extend([byte(color.r), byte(color.g), byte(color.b), byte(color.a)])
  }

  bytes
}
