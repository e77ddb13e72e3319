// The operator's description of the plant, which is read from a JSON file at startup.
import json { Json }
import ./curve { ErrorBound }
import ./entries { Name }

// How a sensor's readings may be thinned. Those of the lowest importance go first.
pub data Policy is Json { allowed_error: ErrorBound, importance: Size }

// How many readings and events may wait at once.
pub type Capacity = Size where it >= 1

pub data Plant is Json { capacity: Capacity, sensors: Map<Name, Policy> }
