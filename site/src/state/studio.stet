// The piece that's open.
import ../rules/examples { Example }
import ../rules/piece { Speed }

pub var piece = Example.koi.piece()

pub fn set_speed(speed: Speed) { @piece.speed = speed }
