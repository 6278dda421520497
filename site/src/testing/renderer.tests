// Sets up the renderer by hand, with none of the page's code for that.
import ../cloud { Cloud }
import ../daylight { Sun }
import ../vapor/studio { Studio, Subject, open_studio }

// A cloud's billows at an age in seconds, with no layers or scud.
pub fn subject_of(grown: Cloud, age: Int) -> Subject {
  Subject { billows: grown.billows(), base: grown.base, stature: grown.stature, age }
}

pub fn lit_studio(subject: Subject, time: Int) -> Studio {
  var studio = open_studio()
  studio.pose(subject)
  studio.light(Sun.at(time))
  studio
}
