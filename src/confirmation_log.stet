// Reads what the duty managers have confirmed for a zone, up to a day.
import json { Json }
import sql { Row }
import time { Date }
import server/db { Tx }
import ./access
import ./recommendation { ConfirmedStage }
import ./stages { Stage }
import ./values { Percent }

// `fullness_percent` is as it stood then, whatever has been corrected since.
pub data Confirmation is Row {
  id: Int,
  day: Date,
  stage: Stage,
  fullness_percent: Percent?,
  confirmed_by: Int,
  confirmed_at: Moment,
}

pub Confirmation is Json { writes_null = true }

pub fn latest(edit tx: Tx, zone_id: Int, day: Date) -> Confirmation? {
  tx.one<Confirmation>("""
    select * from {access.confirmations()} where zone_id = {zone_id} and day <= {day}
    order by id desc limit 1
    """)
}

// In the order that they were made.
pub fn confirmed_stages(edit tx: Tx, zone_id: Int, last: Date) -> List<ConfirmedStage> {
  tx.all<ConfirmedStage>("""
    select day, stage from {access.confirmations()} where zone_id = {zone_id} and day <= {last}
    order by id
    """)
}
