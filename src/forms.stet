// Which forms make up an application. Each row of the `application` table is one form, and so is
// what another table's `application_id` names. An application is an unmerged form, whose id it has,
// and every form whose `merged_into` points to that one.
import sql { Row }
import time { Date }
import ./access { Reader }

// What was handed in at one center, with its own date. A reply lists these as `sources`.
pub data Form {
  id: Int,
  center: Text,
  applied_on: Date,
  recorded_by: Int,
  merged_by: Int?,
  merged_at: Moment?,
}

pub Form is Row

// The forms of the unmerged application `id`.
pub fn of(reader: Reader, id: Int) -> sql.Rows<access.Applications> {
  access.applications(reader).where("id = {id} or merged_into = {id}")
}

// A form, with the application that it's now part of.
pub data Part { id: Int, part_of: Int, center: Text, clues: List<Text> }
pub Part is Row

// No index has this `part_of`, so use `by_application` to search by it.
pub fn all(reader: Reader) -> sql.Rows<Part> {
  """
    select id, coalesce(merged_into, id) as part_of, center, clues
    from {access.applications(reader)}
    """
}

// The same rows as `all`, for a statement that looks up the forms of each application that it
// finds.
pub fn by_application(reader: Reader) -> sql.Rows<Part> {
  applications = access.applications(reader)
  """
    select id, id as part_of, center, clues from {applications} where merged_into is null
    union all
    select id, merged_into, center, clues from {applications} where merged_into is not null
    """
}
