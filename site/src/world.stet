// The glacier that's being explored, with what's worked out once in order to paint it.
import ./paint/hollows
import ./paint/section { Section }
import ./progress
import ./rules/glacier { Glacier }

pub live glacier = Glacier(progress.glacier_number)
pub live section = Section(@glacier.ice)
pub live caves = hollows.carve(@glacier.tunnels)
