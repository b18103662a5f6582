// What a shop sells an ingredient by, such as a bag of masa or a tub of lard.
import ./units { Amount, Kind }

pub type PackSize = Amount where it > 0

// It's in the kind of unit that the host gave, so a pack of pieces follows a conversion.
pub data Pack { kind: Kind, amount: PackSize }
