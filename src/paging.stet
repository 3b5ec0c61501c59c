// Lists that come in pages. The store takes a bad cursor to mean the first page, and doesn't say
// that it did. These functions refuse one.
import server/store { InMemory, Iter, Page }
import ./proposal { Proposal, Refusal, Stage, Status }
import ./queries { bad_field }
import ./state { State }

// Returns the page that `from` leads to. `show` returns none to leave a row out.
pub fn page_of<K: store.SavedKey + Equal, V: Copy + Owned, O: store.Order<K, V, InMemory>, Item: Owned>(
  take rows: Iter<K, V, InMemory, O>,
  from: Str,
  limit: Int,
  show: fn(K, V) -> Item?,
) -> Page<Item> {
  // A real cursor is past the first row, as long as that's still among the rows.
  if from != "" and first_key(rows, from) == first_key(rows, "") {
    fail bad_field("from", "it isn't the next of one of this list's pages")
  }

  rows.page(from, limit, show)
}

fn first_key<K: store.SavedKey, V: Copy + Owned, O: store.Order<K, V, InMemory>>(
  rows: Iter<K, V, InMemory, O>,
  from: Str,
) -> K? {
  (copy rows).page(from, 1, (key, _) => key).items.first()
}

// Like `page_of`, for the proposals at one stage. They come and go, so a real cursor may be before
// all that are left, where it would look like a bad one. To give this list a first row that stays,
// a copy of the table gets a placeholder, whose id is before any real one. Nobody sees it.
pub fn page_at_stage<Item: Owned>(
  state: State,
  stage: Stage,
  from: Str,
  limit: Int,
  show: fn(Text, Proposal) -> Item?,
) -> Page<Item> {
  var proposals = copy state.proposals
  if proposals.all().limit(1).values() is [first] {
    // allow(lost-edit): the placeholder mustn't be saved.
    proposals.insert(placeholder_id, Proposal { ..first, status: placeholder_status(stage) })
  }

  page_of(proposals.all_with_key(it => it.stage, stage.name), from, limit, (id, proposal) => {
    if id == placeholder_id { none } else { show(id, proposal) }
  })
}

const placeholder_id = ""

// Only its stage matters, which is what puts the placeholder in the list.
fn placeholder_status(stage: Stage) -> Status {
  claim result.stage() == stage

  match stage {
    :pending => :pending
    :applied => :applied(1)
    :rejected => :rejected(:no_zone)
    :declined => :declined(Refusal { by: "", reason: "" })
    :withdrawn => :withdrawn
  }
}
