// The operator's description of the plant, which is read from a JSON file at startup.
import json { Json }
import ./curve { ErrorBound }
import ./entries { Name }

// How a sensor's readings may be thinned. Those of the lowest importance go first.
pub data Policy is Json { allowed_error: ErrorBound, importance: Size }

pub data Plant is Json { sensors: Map<Name, Policy> }
