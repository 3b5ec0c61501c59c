// Zones are named ranges of addresses, each with an owner. They may overlap.
import json { Json }
import ./addresses { Addresses }

pub type ZoneName = Text where 1 <= it.size <= 200

pub data Zone is Json { name: ZoneName, addresses: Addresses, owner: Text }
