// What a waiter's device sends, and what it's told in reply.
import format
import json { Json }

const id_characters = ascii_set_where(c => c is 'a'..='z' | 'A'..='Z' | '0'..='9' | '-' | '_')

// A device makes up its own ids, so that it can use them before the server has heard of them. A
// tab, a diner, a dish or a receipt has the id of the change that made it.
pub type Id = Text
  where 1 <= it.size <= 64 and it.bytes.all(byte => id_characters.has(byte)),
    "must be 1 to 64 letters, digits, dashes or underscores"

pub type Name = Text where 1 <= it.char_count() <= 100

pub data Change is Json { id: Id, at: Moment, action: format.Flat<Action> }

pub type Action = open_tab(OpenTab)
pub Action is Json { tag = :member("type") }

pub data OpenTab { table: Name }

pub type Outcome = applied | unchanged
