// The speeds that the drive has to run at, as its file gives them.
import ./fraction { Fraction }
import ./margin { Margin }

// `speed` is in rpm. The run may be moved by the share `leeway` of that.
pub data Run { name: Text, speed: Fraction, leeway: Margin }
