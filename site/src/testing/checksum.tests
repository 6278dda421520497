// Boils many skies down to one number, so that a test can tell if any of them has changed.
import ../cloud { Billow }

pub data Checksum { sum: Int = 0 }

pub fn Checksum.add(edit self, numbers: [Int]) {
  for number in numbers { @sum = (@sum * 31 + number).floor_mod(1_000_000_007) }
}

pub fn Checksum.add_text(edit self, text: Str) { @add(text.bytes.map(byte => Int(byte))) }

pub fn Checksum.add_billows(edit self, billows: [Billow]) {
  for it in billows {
    @add([Int(it.shape), it.x, it.height, it.z, it.radius, it.rise, it.time])
  }
}
