// Who is calling, and in which role.
import error
import settings
import server/auth
import server/config
import server/http { SignedIn }
import server/verbs

// Roles aren't ranks: each person has exactly one, and none includes another.
pub type Role = engineer | owner | auditor

// Everyone who can sign in.
pub type People { engineers: config.Tokens, owners: config.Tokens, auditors: config.Tokens }

pub fn people_from_env() -> People {
  people = People {
    engineers: config.tokens_from_env("ENGINEER_TOKENS"),
    owners: config.tokens_from_env("OWNER_TOKENS"),
    auditors: config.tokens_from_env("AUDITOR_TOKENS"),
  }

  if are_mixed(people.owners, people.engineers) {
    fail settings.invalid("OWNER_TOKENS", "shares a name or a token with ENGINEER_TOKENS")
  }

  if are_mixed(people.auditors, people.engineers) or are_mixed(people.auditors, people.owners) {
    fail settings.invalid("AUDITOR_TOKENS", "shares a name or a token with another role")
  }

  people
}

fn are_mixed(some_people: config.Tokens, others: config.Tokens) -> Bool {
  some_people.overlaps(others) or some_people.names().any(name => others.has(name))
}

pub fn People.is_owner(self, name: Str) -> Bool { @owners.has(name) }

pub fn People.sign_in(self, request: http.SignInRequest) -> auth.SignIn<Text> {
  if auth.verify_token(request.bearer(), @engineers) is some(proof) {
    return auth.by_proof(proof, Int(Role.engineer))
  }

  if auth.verify_token(request.bearer(), @owners) is some(proof) {
    return auth.by_proof(proof, Int(Role.owner))
  }

  auth.by_proof(auth.verify_token(request.bearer(), @auditors), Int(Role.auditor))
}

fn require_role(caller: SignedIn<Text>, role: Role) {
  if caller.role != Int(role) {
    fail error.forbidden("Only an {role} may do this.", code: "wrong_role")
  }
}

// A handler that takes one of these runs only for a caller in that role.
pub check Engineer { pub caller: SignedIn<Text> }

pub Engineer is verbs.Caller<Text> {
  checks = ["engineer"]
  fn admit(take by: SignedIn<Text>, _given: (), edit _tx: verbs.NoDatabase) -> Engineer {
    require_role(by, :engineer)
    Engineer { caller: by }
  }
}

pub check Owner { pub caller: SignedIn<Text> }

pub Owner is verbs.Caller<Text> {
  checks = ["owner"]
  fn admit(take by: SignedIn<Text>, _given: (), edit _tx: verbs.NoDatabase) -> Owner {
    require_role(by, :owner)
    Owner { caller: by }
  }
}

pub check Auditor {}

pub Auditor is verbs.Caller<Text> {
  checks = ["auditor"]
  may_write = false
  fn admit(take by: SignedIn<Text>, _given: (), edit _tx: verbs.NoDatabase) -> Auditor {
    require_role(by, :auditor)
    Auditor {}
  }
}
