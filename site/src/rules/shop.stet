// All that the page saves.
import json { Json }
import ./order { Order }
import ./yard { Yard }

pub data Shop is Json { yard: Yard, order: Order }
