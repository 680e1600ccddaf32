// The rules that a runner follows: when he's where, and what he brings back to his station.
import ./report { BeachId }

pub const max_minutes_each_way = 1440

pub type MinutesEachWay = Int where 1 <= it <= max_minutes_each_way

pub data Route { station: BeachId, beach: BeachId, minutes: MinutesEachWay }
