// The pole that's being looked at.
import ../samples

pub var pole = samples.downtown()
