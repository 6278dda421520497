// Says which picture of the clouds is meant.
import ./daylight { TimeOfDay }
import ./paint/camera { Camera }
import ./scene { Scene, Weather }
import ./sitting { Sitting }

// All that a picture of the clouds depends on. It's small, and so is quick to compare.
pub data Order { weather: Weather, stage: F64, time: TimeOfDay, camera: Camera }

pub fn Order.of(scene: Scene, stage: F64, camera: Camera) -> Order {
  Order { weather: scene.weather, stage, time: scene.time, camera }
}

// Whether the clouds have the same shapes, whatever the light and the view.
pub fn Order.has_pose_of(self, other: Order) -> Bool {
  @weather == other.weather and @stage == other.stage
}

// An order with its clouds, which can be painted even after the page has gone on to another sky.
pub type Job { pub readonly order: Order, pub readonly sitting: Sitting }

pub fn Job.new(scene: Scene, stage: F64, camera: Camera) -> Job {
  Job { order: Order.of(scene, stage, camera), sitting: Sitting(scene, stage) }
}
