// What every document that staff enter has in common. None is edited or deleted. A mistake is
// voided, which keeps it on record, and entered again.
import error
import json { Json }
import sql { Row }
import time { Date }
import server/db { Tx }
import server/owned
import ./values { Code, Day }

pub data Audit is Json, Row {
  entered_by: Int,
  entered_at: Moment,
  voided_by: Int?,
  voided_at: Moment?,
}

pub fn Audit.refuse_if_void(self) {
  if @voided_at is not none { fail error.conflict("That entry is void.", code: "void") }
}

// Voiding an entry again changes nothing.
pub fn voided<T: sql.Named>(account: Int) -> sql.Assign<T, sql.Everyone> {
  "voided_by = coalesce(voided_by, {account}), voided_at = coalesce(voided_at, now())"
}

// Reads a list's `after` and `limit` from the query string.
pub type Paging = owned.Wanted<100>

// The database's clock is the one that every copy of the server shares.
pub fn today(edit tx: Tx) -> Date {
  time.date(tx.one<Moment>("select now()") else panic("that gives one row"))
}

// One day's grace, since it's already tomorrow in some time zones.
pub fn refuse_future(edit tx: Tx, field: Str, day: Day) {
  require_that(time.days_between(today(edit tx), day) <= 1, field, "can't be in the future")
}

pub fn require_that(holds: Bool, field: Str, message: Literal) {
  _ = error.check_field(field, if holds { some(()) } else { none }, message)
}

pub fn are_distinct(codes: [Code]) -> Bool { Set.of(codes).size == codes.size }
