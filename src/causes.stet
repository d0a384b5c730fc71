// One ray against one mode, which are given by their positions in the map's rays and the drive's
// modes. Pass it whole, since the two numbers could be swapped unnoticed.
pub data Cause { ray: Size, mode: Size }
