// The glacier that's being explored, with what's worked out once in order to paint it.
import ./paint/hollows
import ./paint/section { Section }
import ./progress
import ./rules/glacier { Glacier, GlacierNumber }

// This isn't a live value, since the explorer has to be moved at the same moment that it changes.
pub var number: GlacierNumber = progress.journal.glacier

pub live glacier = Glacier(@number)
pub live section = Section(@glacier.ice)
pub live caves = hollows.carve(@glacier.tunnels)

pub fn change_to(next: GlacierNumber) { @number = next }
