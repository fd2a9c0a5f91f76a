// All that's the same from one job to the next. It takes a moment to work out, so that's done once.
import ./antenna { full_power }
import ./census { Census }
import ./coverage { Service }
import ./exchange { PhoneId }
import ./grid { Point }
import ./people { Journey }
import ./places { Road }
import ./radio { Radio, Setting }
import ./terrain
import ./towers { antenna_count, usual_tilt_of }

pub data Valley {
  heights: List<F64>,
  radio: Radio,
  roads: List<Road>,
  journeys: List<Journey>,
  census: Census,
  // For each cell, how many people are there on average, and its service on an ordinary day.
  people: List<F64>,
  usual_service: List<Service>,
}

pub fn Valley.new() -> Valley {
  (heights, roads) = (terrain.survey_heights(), places.roads())
  (radio, journeys) = (Radio(heights), people.journeys(roads))
  usual =
    List.filled_by(antenna_count, id => Setting { tilt: usual_tilt_of(id), power: full_power })
  everyone = Census(journeys, roads)
  Valley {
    people: everyone.density(),
    census: everyone,
    usual_service: coverage.survey(radio, usual).map(heard => heard.service()),
    heights,
    radio,
    roads,
    journeys,
  }
}

pub fn Valley.position_of(self, phone: PhoneId, seconds: F64) -> Point {
  @journeys[phone].position(@roads, seconds)
}
