// The game that's being played, and everything that the player can do to it.
import ./rules/mission { Mission }
import ./rules/survey { Survey }

pub var mission = Mission(:charted(0))
pub var survey = Survey(@mission.chart)
