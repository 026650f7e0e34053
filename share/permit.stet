// A kind of permit, such as a zone's resident permit. Restrictions name it by its code.

import json { Json }

pub type PermitCode = Text
  where 1 <= it.size <= 8 and it.bytes.all(byte => byte is 'A'..='Z' | '0'..='9'),
    "Use up to 8 capital letters and digits."

pub type PermitName = Text
  where not it.is_blank() and it.char_count() <= 60, "Enter a name of up to 60 characters."

pub data Permit { key code: PermitCode, name: PermitName }

// All of a permit is public.
pub Permit is Json
