// The lines for a period.

import time { Date }
import ./line { Line }

// The lines are exact from `first` through `last`.
pub data PeriodLines { first: Date, last: Date, lines: List<Line> }
