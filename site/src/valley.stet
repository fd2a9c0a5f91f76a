// All that's the same from one job to the next. It takes a moment to work out, so that's done once.
import ./exchange { PhoneId }
import ./grid { Point }
import ./people { Journey }
import ./places { Road }
import ./radio { Radio }
import ./terrain

pub data Valley { heights: List<F64>, radio: Radio, roads: List<Road>, journeys: List<Journey> }

pub fn Valley.new() -> Valley {
  (heights, roads) = (terrain.survey_heights(), places.roads())
  Valley { radio: Radio(heights), journeys: people.journeys(roads), heights, roads }
}

pub fn Valley.position_of(self, phone: PhoneId, seconds: F64) -> Point {
  @journeys[phone].position(@roads, seconds)
}
