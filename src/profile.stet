// What a client says about their training, which the planner matches people by.
import json { Json }

pub type Goal = strength | endurance | weight_loss | mobility | recovery | sport | wellbeing
pub type Weekday = mon | tue | wed | thu | fri | sat | sun
pub type PartOfDay = morning | midday | afternoon | evening

// A time of the week at which someone usually trains.
pub data Slot { day: Weekday, time: PartOfDay }

pub data Profile is Json { goals: Set<Goal> = Set(), schedule: Set<Slot> = Set() }
