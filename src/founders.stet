// Who the operator lets found rounds.
import settings
import server/members

// `names` is none if anyone may.
pub data Founders { names: List<Text>? }

pub fn from_settings() -> Founders {
  // To `settings`, an empty variable isn't set. Here it has to mean that nobody may.
  if Env.get("FOUNDERS") is none { return Founders { names: none } }
  Founders { names: settings.list("FOUNDERS") else [] }
}

// A name means the account that it would log in to. Earlier releases let people join under an
// email address, so that may be one which `by_name` doesn't find.
pub fn may_found(everyone: members.Members, id: Str) -> Bool {
  names = settings.Given<Founders>.get().names else return true
  names.any(name => everyone.any_by_name(name) is some(member) and member.id == id)
}
