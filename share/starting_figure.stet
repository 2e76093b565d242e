// For a phone whose counter doesn't reset when the plan renews.
import json { Json }
import time { Date }
import ./gigabytes { Counter }

// What the counter showed when `day` began, which was then the cycle's first day.
pub data StartingFigure { amount: Counter, day: Date }

// It's saved as it is, and its owner may see all of it.
pub StartingFigure is Json
