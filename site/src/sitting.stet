// Carries a scene's cloud, layers and scud to the renderer.
import ./scene { Scene }
import ./vapor/studio { Subject }

// A Subject is copied into Wasm, so it has to be plain data that any file can write. One that's in
// a Sitting is known to have come from a scene, and so to keep the rules.
pub type Sitting { pub readonly subject: Subject }

// `stage` is the share of its growth that the cloud has been through.
pub fn Sitting.new(scene: Scene, stage: F64) -> Sitting {
  claim result.subject.base == scene.weather.air.condensation_height()
  claim result.subject.billows == scene.cloud.billows()
  claim result.subject.stature == scene.cloud.stature
  claim result.subject.age == scene.cloud.age_at(stage)
  claim result.subject.layers == scene.layers
  claim every layer in result.subject.layers { layer.base >= result.subject.base }
  claim result.subject.scud == scene.scud
  claim if result.subject.scud is some(scud) { scud.base >= result.subject.base }

  // The rules are about plumes, so the list mustn't gain or lose a billow on its way out of them.
  claim every billow in result.subject.billows {
    any plume in scene.cloud.plumes { plume.billows.has(billow) }
  }

  claim every plume in scene.cloud.plumes {
    every billow in plume.billows { result.subject.billows.has(billow) }
  }

  cloud = scene.cloud
  age = cloud.age_at(stage)
  subject = Subject {
    billows: cloud.billows(),
    base: cloud.base,
    stature: cloud.stature,
    age,
    layers: scene.layers,
    scud: scene.scud,
  }

  Sitting { subject }
}
