// The record of who did what. Entries are only ever added.
import json { Json }
import ./messages { ShownChange, show_change }
import ./rule_list { Change }
import ./ruling { Rejection }
import ./zones { Zone }

// `by` is the person whose request led to the entry, or "" for the operator.
pub data Entry { at: Moment, by: Text, subject: Subject?, event: Event }

// A proposal as it was at the time, so that one entry says exactly what was approved.
pub data Subject { proposal: Text, revision: Int, change: Change }

pub type Event =
  | zones_set(ZoneList)
  | proposed(Remark)
  | revised(Remark)
  | withdrawn
  | approved(Consent)
  | declined(Remark)
  | approvals_lapsed(Lapse)
  | rejected(Grounds)
  | applied(Version)

pub Event is Json { tag = :member("kind") }

pub data ZoneList { zones: List<Zone> }
pub data Remark { reason: Text }
pub data Consent { zones: List<Text>, version: Int? = none }  // as in its `Approval`
pub data Lapse { owners: List<Text>, because_of: Text }       // the id of the proposal that landed
pub data Grounds { rejection: Rejection }
pub data Version { version: Int }

pub data ShownEntry is Json {
  number: Int,
  at: Moment,
  by: Text?,
  event: Event,
  proposal: Text?,
  revision: Int?,
  change: ShownChange?,
}

pub fn show_entry(number: Int, entry: Entry) -> ShownEntry {
  ShownEntry {
    number,
    at: entry.at,
    by: if entry.by == "" { none } else { entry.by },
    event: entry.event,
    proposal: entry.subject?.proposal,
    revision: entry.subject?.revision,
    change: entry.subject.map(subject => show_change(subject.change)),
  }
}
