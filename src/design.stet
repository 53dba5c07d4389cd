// What a teacher defines.
import json { Json }

pub type Name = Text where 1 <= it.size <= 64

pub data Design { name: Name }
pub Design is Json
