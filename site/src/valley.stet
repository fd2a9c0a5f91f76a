// All that stays the same from one job to the next. It takes a moment to work out, so it's done
// once.
import ./places { Road }
import ./radio { Radio }
import ./terrain

pub data Valley { heights: List<F64>, radio: Radio, roads: List<Road> }

pub fn Valley.new() -> Valley {
  heights = terrain.survey_heights()
  Valley { radio: Radio(heights), heights, roads: places.roads() }
}
