// The puppet that's being made.
import ../puppet/breath
import ../puppet/rhythm { Rhythm }
import ../puppet/samples { Sample }

pub var drawn = Sample.elephant.pattern()
pub var breathing = Rhythm.of(:resting)

// This counts changes to the pattern, which is too large to compare at each frame.
pub var revision = 0

pub live puppet = breath.bring_to_life(@drawn)
