// What the page knows.
import ./coverage
import ./equipment { Equipment }
import ./radio
import ./valley { Valley }

pub var valley = Valley()
pub live survey = coverage.survey(@valley.radio, radio.settings_of(Equipment(:millbrook).antennas))
