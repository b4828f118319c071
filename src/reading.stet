// What it means for a fair to be a true reading of the files' rows. load.stet is proved against it.
import ./fair { Slot }
import ./sheet { Row }

pub spec fn is_slot(slot: Slot, row: Row) -> Bool {
  slot.name == row.text("slot")
    and row.time_of_day("start") returns start
    and row.time_of_day("end") returns end
    and (slot.start, slot.end) == (start, end)
}

// There's a slot for each row, and no others, in any order.
pub spec fn are_slots(slots: [Slot], rows: [Row]) -> Bool {
  slots.size == rows.size
    and (every row in rows {
      any slot in slots { is_slot(slot, row) }
    })
    and (every slot in slots {
      any row in rows { is_slot(slot, row) }
    })
}
