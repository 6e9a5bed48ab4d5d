// The glacier that's being explored, with what's worked out once for painting and steering.
import ./paint/hollows
import ./paint/section { Section }
import ./progress
import ./rules/glacier { Glacier, GlacierNumber }
import ./rules/steering { Steering }

// This isn't a live value, since the explorer has to be moved at the same moment that it changes.
pub var number: GlacierNumber = progress.journal.glacier

pub live glacier = Glacier(@number)
pub live section = Section(@glacier.ice)
pub live caves = hollows.carve(@glacier.tunnels)
pub live steering = Steering(@glacier.tunnels)

pub fn change_to(next: GlacierNumber) { @number = next }
