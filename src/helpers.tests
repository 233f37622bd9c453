// What several files of tests ask of an analysis or a playthrough.
import ./chart { Event }

pub fn rows_of(events: [Event]) -> List<Size> { events.map(event => event.row) }
