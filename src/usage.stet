// What one engineer has saved in one UTC day.

// `drafts` counts proposals and revisions, and `names` the ids in their rejections' `caught_by`.
pub data Usage { drafts: Int = 0, names: Int = 0 }
