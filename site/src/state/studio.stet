// The piece that's open.
import ../rules/examples { Example }

pub var piece = Example.koi.piece()
