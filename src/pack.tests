pub fn slots(readings: [Reading?]) -> List<Slot> { readings.map(reading => Slot(reading)) }
