// The glacier that's being explored, with what's worked out once for painting and steering.
import ./paint/hollows
import ./paint/section { Section }
import ./progress
import ./rules/expeditions { Expedition }
import ./rules/glacier { Glacier, GlacierNumber }
import ./rules/steering { Steering }
import ./rules/tins { Tin, bury }

// This isn't a live value, since the explorer has to be moved at the same moment that it changes.
pub var number: GlacierNumber = progress.journal.glacier

pub live glacier = Glacier(@number)
pub live section = Section(@glacier.ice)
pub live caves = hollows.carve(@glacier.tunnels)
pub live steering = Steering(@glacier.tunnels)

// Nothing reads these until a page has been earned, so a new game doesn't wait for them.
pub live tins = Expedition.all.map(expedition => bury(@glacier, expedition))

pub fn tin(expedition: Expedition) -> Tin { @tins[Int(expedition)] }

pub fn change_to(next: GlacierNumber) { @number = next }
