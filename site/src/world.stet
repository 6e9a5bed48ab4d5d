// The glacier that's being explored, with what's worked out once in order to paint it.
import ./paint/hollows
import ./paint/section { Section }
import ./rules/glacier { Glacier }

pub live glacier = Glacier(1)
pub live section = Section(@glacier.ice)
pub live caves = hollows.carve(@glacier.tunnels)
