// The state of the game that's being played.
import ./rules/game { Game }
import ./rules/progress { Progress }

pub var game = Game(Progress(:apricot_terrace))
