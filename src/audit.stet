// The record of who did what. Entries are only ever added.
import format
import json { Json }
import server/store
import ./messages { ShownBundle, show_bundle }
import ./rule_list { Bundle, Change }
import ./ruling { Rejection }
import ./zones { Zone }

// `by` is the person whose request led to the entry, or "" for the operator.
pub data Entry { at: Moment, by: Text, subject: Subject?, event: Event }

// A proposal as it was at the time, so that one entry says exactly what was approved.
pub data Subject { proposal: Text, revision: Int, bundle: Bundle }

pub Subject is store.Row {
  version = 2
  fn upgrade(take old: SubjectV1) -> Subject {
    Subject { proposal: old.proposal, revision: old.revision, bundle: Bundle.single(old.change) }
  }
}

// As it was saved when a proposal had just one change.
data SubjectV1 { proposal: Text, revision: Int, change: Change }
pub SubjectV1 is store.Row

pub type Event =
  | zones_set(ZoneList)
  | proposed(Remark)
  | revised(Remark)
  | withdrawn
  | approved(Consent)
  | declined(Remark)
  | approvals_lapsed(Lapse)
  | rejected(Grounds)
  | applied(Version)
  | reopened

pub Event is Json { tag = :member("kind") }

pub data ZoneList { zones: List<Zone> }
pub data Remark { reason: Text }
pub data Consent { zones: List<Text>, version: Int? = none }  // as in its `Approval`
pub data Lapse { owners: List<Text>, because_of: Text }       // the id of the proposal that landed
pub data Grounds { rejection: Rejection }
pub data Version { version: Int }

pub data ShownEntry is Json {
  number: Int,
  at: Moment,
  by: Text?,
  event: Event,
  proposal: Text?,
  revision: Int?,
  bundle: format.Flat<ShownBundle>,
}

pub fn show_entry(number: Int, entry: Entry) -> ShownEntry {
  ShownEntry {
    number,
    at: entry.at,
    by: if entry.by == "" { none } else { entry.by },
    event: entry.event,
    proposal: entry.subject?.proposal,
    revision: entry.subject?.revision,
    bundle: format.Flat(entry.subject.map(it => show_bundle(it.bundle)) else ShownBundle {}),
  }
}
