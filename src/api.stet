// The parts of requests and replies that several routes share.
import json { Json }
import sql { Row }
import server/owned
import ./blanks

// Reads a list's `after` and `limit` from the query string.
pub type Paging = owned.Wanted<100>

pub type Label = Text
  where it.char_count() <= 100 and not blanks.is_all_spaces(it), "must have 1 to 100 characters"

pub type Explanation = Text
  where it.char_count() <= 1000 and not blanks.is_invisible(it), "must have 1 to 1000 characters"

pub data Added { id: Int }
pub Added is Json
pub Added is Row
