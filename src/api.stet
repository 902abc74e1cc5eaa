// The parts of requests and replies that several routes share.
import json { Json }
import sql { Row }
import unicode
import server/owned

// Reads a list's `after` and `limit` from the query string.
pub type Paging = owned.Wanted<100>

pub type Label = Text
  where it.char_count() <= 100 and not unicode.trim(it).is_empty(), "must have 1 to 100 characters"

pub data Added { id: Int }
pub Added is Json
pub Added is Row
